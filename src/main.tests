// These tests run the real main on a simulated machine.
import server/scenarios { becomes_true, run_command, start_command }
import ./diatoms { Diatom }
import ./purse { Move }

fn with_tool(scene: fn()) { scenarios.run(main, autostart: false, scene) }

test "a whole game runs from the surface to the microscope" with scenarios {
  with_tool(() => {
    run = run_command("--seed 7", input: "pass\n".repeat(12) + "this is never read\n")
    expect run.exit_code == 0 and run.stderr == ""
    expect run.stdout.count("Your bid?") == 12
    expect run.stdout.contains("No. 1 (you): a small disc, with an attentive look. Quite plain.")
    expect run.stdout.ends_with("\nTo fall this way again, use --seed 7\n")
  })
}

test "the seed that's printed gives the same game again" with scenarios {
  with_tool(() => {
    moves = "14 oil\n9\n3\n" + "pass\n".repeat(9)
    first = run_command("", input: moves).stdout
    seed = first.words().last() else panic("the seed is the last word")
    expect run_command("--seed {seed}", input: moves).stdout == first
  })
}

// Whether a player who always passes sees a dead heat in this seed's game.
fn has_dead_heat(seed: Int) -> Bool {
  var game = Game(seed)
  while game.offer() is not none { game.play(Move {}) }
  ending = game.ending() else panic("the game is over")
  var purses = ending.opening
  for turn in ending.turns {
    ranks = Diatom.all.map(who => (turn.moves.of(who).bid, purses.of(who).weight()))
    if turn.winner is not none and ranks.count(rank => rank == ranks.max()) > 1 { return true }
    purses = turn.purses
  }

  false
}

test "a game with a dead heat is told the same way twice" with scenarios {
  seeds = List.filled_by(100, seed => seed).filter(seed => has_dead_heat(seed))
  expect seeds.size >= 5
  with_tool(() => {
    for seed in seeds {
      first = run_command("--seed {seed}", input: "pass\n".repeat(12))
      expect run_command("--seed {seed}", input: "pass\n".repeat(12)) == first
    }
  })
}

test "a negative seed, or the largest, can be played again too" with scenarios {
  seed = each(-5, Int.min_value(), Int.max_value())
  with_tool(() => {
    run = run_command("--seed {seed}", input: "pass\n".repeat(12))
    expect run.exit_code == 0 and run.stdout.ends_with("use --seed {seed}\n")
  })
}

test "every line goes to the game as it was typed, and every reply is printed" (
  seed: Int,
  moves: [Move; 12],
) with scenarios {
  lines = moves.flat_map(move => [Text("1o"), "", "{move.bid} {move.trick?.name else ""}", "watch"])
    + List.filled(12, Text("pass"))
  var game = Game(seed), expected = session.opening(game)
  for line in lines {
    if game.offer() is not none { expected += "\n" + session.respond(edit game, line).text }
  }

  // The last line has no line break after it.
  with_tool(() => {
    expect run_command("--seed {seed}", input: lines.join("\n")).stdout
      == "{expected}\n\nTo fall this way again, use --seed {seed}\n"
  })
}

test "quitting gives away nothing but the seed" with scenarios {
  with_tool(() => {
    run = run_command("--seed 7", input: "30 oil\nquit\npass\n")
    expect run.exit_code == 0 and run.stderr == ""
    expect run.stdout.ends_with("""
      The oil holds you up. Your bid?
      You let go, and the water carries you on.

      To fall this way again, use --seed 7

      """)
  })
}

test "each line is answered as it arrives" with scenarios {
  with_tool(() => {
    process = start_command("--seed 7")
    expect becomes_true(1s, () => process.stdout().contains("Your bid?"))
    process.type_text("pass\r\n")
    expect becomes_true(1s, () => process.stdout().contains("(2 of 12)"))
    process.type_text("quit\n")
    expect process.wait_for_exit(1s) == 0
  })
}

test "the end of the input stops the game quietly, and gives nothing away" with scenarios {
  with_tool(() => {
    run = run_command("--seed 7")
    expect run.exit_code == 0
    expect run.stdout.ends_with(
      "(You may add oil or speck.)\n\nTo fall this way again, use --seed 7\n"
    )
  })
}

test "a wrong option exits with 2" with scenarios {
  with_tool(() => {
    expect run_command("--seed deep").exit_code == 2
    expect run_command("--help").stdout.contains("usage")
  })
}

test "a reader that goes away ends the game with 141" with scenarios {
  with_tool(() => {
    process = start_command("")
    process.close_output()
    expect process.wait_for_exit(1m) == 141
  })
}

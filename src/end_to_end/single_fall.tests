// A single fall, from the command line to the closing line.
import server/scenarios { run_command }
import ../diatoms { Diatom }
import ../game { Game }
import ../purse { Move }
import ../test_helpers/running { play_unkept, with_tool }
import ../test_helpers/text { lines_starting }

test "a whole game runs from the surface to the microscope" with scenarios {
  with_tool(() => {
    run = run_command("--seed 7", input: "pass\n".repeat(12) + "this is never read\n")
    expect run.exit_code == 0 and run.stderr == ""
    expect run.stdout.count("Your bid?") == 12
    expect run.stdout.contains("No. 1 (you): a small disc, with an attentive look. Quite plain.")
    expect run.stdout.ends_with("\nTo fall this way again, use --seed 7\n")
  })
}

test "the seed that's printed gives the same game again" with scenarios {
  with_tool(() => {
    moves = "14 oil\n9\n3\n" + "pass\n".repeat(9)
    first = run_command("", input: moves).stdout
    seed = first.words().last() else panic("the seed is the last word")
    expect run_command("--seed {seed}", input: moves).stdout == first
  })
}

// Whether a player who always passes sees a dead heat in this seed's game.
fn has_dead_heat(seed: Int) -> Bool {
  var game = Game(seed)
  while game.offer() is not none { game.play(Move {}) }
  ending = game.ending() else panic("the game is over")
  var purses = ending.opening
  for turn in ending.turns {
    ranks = Diatom.all.map(who => (turn.moves.of(who).bid, purses.of(who).weight()))
    if turn.winner is not none and ranks.count(rank => rank == ranks.max()) > 1 { return true }
    purses = turn.purses
  }

  false
}

test "a game with a dead heat is told the same way twice" with scenarios {
  seeds = List.filled_by(100, seed => seed).filter(seed => has_dead_heat(seed))
  expect seeds.size >= 5
  with_tool(() => {
    for seed in seeds {
      first = run_command("--seed {seed}", input: "pass\n".repeat(12))
      expect run_command("--seed {seed}", input: "pass\n".repeat(12)) == first
    }
  })
}

test "a negative seed, or the largest, can be played again too" with scenarios {
  seed = each(-5, Int.min_value(), Int.max_value())
  with_tool(() => {
    run = run_command("--seed {seed}", input: "pass\n".repeat(12))
    expect run.exit_code == 0 and run.stdout.ends_with("use --seed {seed}\n")
  })
}

test "quitting gives away nothing but the seed" with scenarios {
  with_tool(() => {
    run = run_command("--seed 7", input: "30 oil\nquit\npass\n")
    expect run.exit_code == 0 and run.stderr == ""
    expect run.stdout.ends_with("""
      The oil holds you up. Your bid?
      You let go, and the water carries you on.

      To fall this way again, use --seed 7

      """)
  })
}

test "help lists none of a season's commands" with scenarios {
  with_tool(() => {
    help = play_unkept("--seed 7", "help\n").trim_prefix(play_unkept("--seed 7", ""))
    expect lines_starting(help, "watch ").size == 1
    expect lines_starting(help, "next ").is_empty() and not help.contains("standings")
  })
}

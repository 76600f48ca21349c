// A single fall, from the command line to the closing line.
import server/scenarios { run_command }
import ../diatoms { Diatom }
import ../game { Game }
import ../purse { Move }
import ../test_helpers/running { play_unkept, with_tool }
import ../test_helpers/text { lines_starting }

test "a whole game runs from the surface to the microscope" with scenarios {
  with_tool(() => {
    run = run_command("--seed 7", input: "pass\n".repeat(12) + "this is never read\n")
    expect run.exit_code == 0 and run.stderr == ""
    expect run.stdout.count("Your bid?") == 12
    expect run.stdout.contains("No. 1 (you): a small disc, with an attentive look. Quite plain.")
    expect run.stdout.ends_with("\nTo fall this way again, use --seed 7\n")
  })
}

test "the seed that's printed gives the same game again" with scenarios {
  with_tool(() => {
    moves = "14 oil\n9\n3\n" + "pass\n".repeat(9)
    first = run_command("", input: moves).stdout
    seed = first.words().last() else panic("the seed is the last word")
    expect run_command("--seed {seed}", input: moves).stdout == first
  })
}

// Whether a player who always passes sees a dead heat in this seed's game.
fn has_dead_heat(seed: Int) -> Bool {
  var game = Game(seed)
  while game.offer() is not none { game.play(Move {}) }
  ending = game.ending() else panic("the game is over")
  var purses = ending.opening
  for turn in ending.turns {
    ranks = Diatom.all.map(who => (turn.moves.of(who).bid, purses.of(who).weight()))
    if turn.winner is not none and ranks.count(rank => rank == ranks.max()) > 1 { return true }
    purses = turn.purses
  }

  false
}

test "a game with a dead heat is told the same way twice" with scenarios {
  seeds = List.filled_by(100, seed => seed).filter(seed => has_dead_heat(seed))
  expect seeds.size >= 5
  with_tool(() => {
    for seed in seeds {
      first = run_command("--seed {seed}", input: "pass\n".repeat(12))
      expect run_command("--seed {seed}", input: "pass\n".repeat(12)) == first
    }
  })
}

test "a negative seed, or the largest, can be played again too" with scenarios {
  seed = each(-5, Int.min_value(), Int.max_value())
  with_tool(() => {
    run = run_command("--seed {seed}", input: "pass\n".repeat(12))
    expect run.exit_code == 0 and run.stdout.ends_with("use --seed {seed}\n")
  })
}

test "quitting gives away nothing but the seed" with scenarios {
  with_tool(() => {
    run = run_command("--seed 7", input: "30 oil\nquit\npass\n")
    expect run.exit_code == 0 and run.stderr == ""
    expect run.stdout.ends_with("""
      The oil holds you up. Your bid?
      You let go, and the water carries you on.

      To fall this way again, use --seed 7

      """)
  })
}

test "the example in README.md goes as it's shown" with scenarios {
  with_tool(() => {
    expect run_command("--seed 7", input: "20 oil\nquit\n").stdout.ends_with("""
      Old Pillbox drifts well above you, edged with sun.
      Needle hangs just below you, in your small shadow.
      Ribbon and Little Moon turn well below you, green with distance.

      ~ 5 meters down (1 of 12) ~
      The sun lies in pieces on the roof of the sea. Every piece finds you.

      Here is a fan of pores, fine enough to sieve the light.
      Farther down glimmers a rim of pores.

      You have 54 grains. Your bid? (You may add oil or speck.)

      The fan of pores is yours, for 20 grains. It fits as if it had grown there.
      You draw in a drop of oil, and grow light.

      Old Pillbox, Needle, Ribbon and Little Moon hang far below you, sparks in the
      deep.

      ~ 20 meters down (2 of 12) ~
      Red is the first color to leave. Nobody sees it go.

      Here is a rim of pores, a ring of windows for a round house. It would make a
      pair for you.
      Farther down glimmers a rim of beads.

      You have 34 grains. The oil holds you up. Your bid?
      You let go, and the water carries you on.

      To fall this way again, use --seed 7

      """)
  })
}

test "help lists none of a season's commands" with scenarios {
  with_tool(() => {
    help = play_unkept("--seed 7", "help\n").trim_prefix(play_unkept("--seed 7", ""))
    expect lines_starting(help, "watch ").size == 1
    expect lines_starting(help, "next ").is_empty() and not help.contains("standings")
  })
}

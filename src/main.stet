// The Weight of Glass: a quiet auction among sinking diatoms.
must not panic

import cli
import io
import ./game { Game }
import ./session

// A quiet auction among sinking diatoms. Type help during the game for its rules.
data Options {
  seed: Int?,  // play the fall with this number again
}

Options is cli.Cli { seed as "--seed NUMBER" }

// A fresh seed is kept short enough to type.
const fresh_seeds = 1_000_000

// Plays until the game ends, the player quits or the input runs out.
fn converse(seed: Int) {
  var game = Game(seed), input = io.stdin()
  Console.print(session.opening(game))
  while input.read_line() is some(line) {
    invariant game.offer() is not none

    reply = session.respond(edit game, line.utf8_lossy())
    Console.print(reply.text)
    if reply.is_finished { break }
  }

  Console.print("\nTo fall this way again, use --seed {seed}")
}

fn main() -> u8 {
  options = cli.read<Options>("glass") catch e { return cli.report(e) }
  converse(options.seed else Random.below(fresh_seeds)) catch e {
    return io.report(2, "glass: {e}")
  }

  0
}

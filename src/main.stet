// The Weight of Glass: a quiet auction among sinking diatoms.
must not panic

import cli
import io
import ./game { Game }
import ./season { Season }
import ./season_session
import ./session

// A quiet auction among sinking diatoms. Type help during the game for its rules.
data Options {
  seed: Int?,    // play the fall or the season with this number again
  season: Bool,  // play five falls, dealt fairly
}

Options is cli.Cli { seed as "--seed NUMBER" }

// A fresh seed is kept short enough to type.
const fresh_seeds = 1_000_000

// Plays until the game ends, the player quits or the input runs out.
fn converse(seed: Int) {
  var game = Game(seed), input = io.stdin()
  Console.print(session.opening(game))
  while input.read_line() is some(line) {
    invariant game.offer() is not none

    reply = session.respond(edit game, line.utf8_lossy())
    Console.print(reply.text)
    if reply.is_finished { break }
  }

  Console.print("\nTo fall this way again, use --seed {seed}")
}

// Plays until the season ends, the player quits or the input runs out.
fn converse_for_season(seed: Int) {
  var season = Season(seed), input = io.stdin()
  Console.print(season_session.opening(season))
  while season.phase() != :over and input.read_line() is some(line) {
    reply = season_session.respond(edit season, line.utf8_lossy())
    Console.print(reply.text)
    if reply.is_finished { break }
  }

  Console.print("\nTo play this season again, use --season --seed {season.seed}")
}

fn main() -> u8 {
  options = cli.read<Options>("glass") catch e { return cli.report(e) }
  seed = options.seed else Random.below(fresh_seeds)
  {
    if options.season { converse_for_season(seed) } else { converse(seed) }
  } catch e {
    return io.report(2, "glass: {e}")
  }

  0
}

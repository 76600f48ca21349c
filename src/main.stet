// The Weight of Glass: a quiet auction among sinking diatoms.
must not panic

import cli
import io
import ./game { Game }
import ./keeping { SeasonFile, Trouble }
import ./saves { Flaw }
import ./season { Season }
import ./season_session
import ./session

// A quiet auction among sinking diatoms. Type help during the game for its rules.
data Options {
  seed: Int?,       // play the fall or the season with this number again
  season: Bool,     // play five falls, dealt fairly
  keep: cli.File?,  // save the season in this file, or resume the one that's there
} where season or keep is none, "--keep needs --season"

Options is cli.Cli { seed as "--seed NUMBER", keep as "--keep FILE" }

// A fresh seed is kept short enough to type.
const fresh_seeds = 1_000_000

// Plays until the game ends, the player quits or the input runs out.
fn converse(seed: Int) {
  var game = Game(seed), input = io.stdin()
  Console.print(session.opening(game))
  while input.read_line() is some(line) {
    reply = session.respond(edit game, line.utf8_lossy())
    Console.print(reply.text)
    if reply.is_finished { break }
  }

  Console.print("\nTo fall this way again, use --seed {seed}")
}

data WrongSeed {}

// Resumes the file's season, or else starts a new one.
fn open_season(seed: Int?, edit file: SeasonFile?) -> Season {
  claim if succeeds { saves.is_replayable(result) }

  if edit file is some(kept) and kept.load() is some(season) {
    if seed is not none and seed != season.seed { fail WrongSeed {} }
    Console.print(season_session.resumption(season))
    return season
  }

  season = Season(seed else Random.below(fresh_seeds))
  if edit file is some(kept) { kept.save(season) }
  Console.print(season_session.opening(season))
  season
}

fn answer(edit season: Season, edit file: SeasonFile?, line: Str) -> session.Reply {
  require season.phase() != :over
  proved require saves.is_replayable(season)
  claim saves.is_replayable(season)

  // If a line changes a kept season, there's no reply to show unless the change has been saved.
  claim (file is none) == (old file is none)
  claim if succeeds and file is not none and season != old season {
    any SeasonFile.save(_, saved) returned _ { saved == season }
  }

  step_count = season.steps.size
  reply = season_session.respond(edit season, line)
  if season.steps.size > step_count and edit file is some(kept) { kept.save(season) }
  reply
}

// Plays until the season ends, the player quits or the input runs out.
fn converse_for_season(seed: Int?, take file: SeasonFile?) {
  var season = open_season(seed, edit file), input = io.stdin()
  while season.phase() != :over and input.read_line() is some(line) {
    reply = answer(edit season, edit file, line.utf8_lossy())
    Console.print(reply.text)
    if reply.is_finished { break }
  }

  Console.print("\nTo play this season again, use --season --seed {season.seed}")
}

fn play(options: Options) {
  // Without --keep, nothing is written.
  claim if options.keep is none { SeasonFile.save never called }
  claim never uses files except [files.read, SeasonFile.save]

  if not options.season { return converse(options.seed else Random.below(fresh_seeds)) }
  converse_for_season(options.seed, options.keep.map(file => SeasonFile(file.path())))
}

fn main() -> u8 {
  options = cli.read<Options>("glass") catch e { return cli.report(e) }
  play(options) catch e {
    return io.report(2, match e {
      io.Error(input) => "glass: {input}"
      Flaw(flaw) => "glass: can't resume: {flaw.message}"
      WrongSeed(_) => "glass: can't resume: --seed differs from the file's seed"
      Trouble(:unreadable(why)) => "glass: can't resume: {why}"
      Trouble(:unsaved(why)) => "glass: can't save: {why}"
      Trouble(:changed_meanwhile) => "glass: can't save: something else has changed the file"
    })
  }

  0
}

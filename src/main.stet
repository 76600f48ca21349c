// The Weight of Glass: a quiet auction among sinking diatoms.
must not panic

import cli
import io
import sockets { Signals }
import ./descent { OpeningGrains, fewest_opening_grains }
import ./dialogue { Unwritten, show }
import ./game { Game }
import ./interruption
import ./keeping { CantSave, SeasonFile }
import ./purse { most_grains }
import ./saves { CantResume }
import ./scenes
import ./seeds
import ./session { Session }

// A quiet auction among sinking diatoms. Type help during the game for its rules.
data Options {
  seed: Int?,             // play the fall or the season with this number again
  purse: OpeningGrains?,  // open with this many grains
  season: Bool,           // play five falls, dealt fairly
  keep: cli.File?,        // save the season in this file, or resume the one that's there
} where season or keep is none, "--keep needs --season"

const purse_option = "--purse"

Options is cli.Cli {
  seed as "--seed NUMBER", purse as "{purse_option} N", keep as "--keep FILE"
}

// cli has different messages for a value that's missing, malformed or out of range, and only the
// last gives the range. A purse gets one message for all three, so they're found by its name.
fn read_options() -> Options {
  cli.read<Options>("glass") catch e {
    if e.name != purse_option { fail e }
    fail cli.invalid(
      "glass",
      "{e.name} has to be a whole number from {fewest_opening_grains} to {most_grains}",
    )
  }
}

// The options that give the same deal again.
fn deal_options(seed: Int, purse: OpeningGrains?) -> Text {
  if purse is some(grains) { "--seed {seed} --purse {grains}" } else { "--seed {seed}" }
}

// Plays until the game ends, the player leaves or the input runs out.
fn converse(take session: Session, take file: SeasonFile?, first_scene: Str, closing_line: Str) {
  proved require session.is_replayable()

  var input = io.stdin()
  interruption.with_closing(() => {
    show(first_scene)
    while not session.is_over() and dialogue.read_line(edit input) is some(line) {
      reply = keeping.answer(edit session, edit file, line)
      show(reply.text)
      if reply.is_finished { break }
    }
  }, close: () => show("\n{closing_line}"))
}

fn play_single_fall(seed: Int, purse: OpeningGrains?) {
  game = Game(seed, purse)
  opening = scenes.opening(game)
  converse(:single(game), none, opening, "To fall this way again, use {deal_options(seed, purse)}")
}

fn play_season(seed: Int?, purse: OpeningGrains?, take file: SeasonFile?) {
  (season, first_scene) = keeping.open_season(seed, purse, edit file)
  again = deal_options(season.seed, season.chosen_purse)
  converse(:season(season), file, first_scene, "To play this season again, use --season {again}")
}

fn play(options: Options) {
  // Without --keep, nothing is written.
  claim if options.keep is none { SeasonFile.save never called }
  claim never uses files except [files.read, SeasonFile.save]

  // No other way of reading can hand on an unfinished line.
  claim never uses Stdin except [io.stdin, dialogue.read_line]

  // Nothing more is saved until something has been written to the player since the last save.
  claim before SeasonFile.save(_, _) {
    after SeasonFile.save(_, _) returned _ { io.write_stdout returned _ }
  }

  // No line is read once a write has failed, and nothing is printed in a way that can't fail.
  claim before dialogue.read_line(_) { last io.write_stdout returned _ }
  claim never uses Stdout except [io.write_stdout]

  if options.season {
    play_season(options.seed, options.purse, options.keep.map(file => SeasonFile(file.path())))
  } else {
    play_single_fall(options.seed else seeds.fresh(), options.purse)
  }
}

// Plays, reports any failure and returns the exit code.
fn run(options: Options) -> u8 {
  play(options) catch e {
    // Ctrl-C came while the season's file was being opened, so there's nothing wrong with it.
    if e is CantResume(:unreadable(_)) | CantSave(_) and interruption.has_come() {
      return interruption.exit_code
    }

    if e is Unwritten { reason: :closed } {
      // Nobody is reading any more, so the program ends quietly, as any other would.
      Signals.exit_with_signal(:pipe)
      return 141
    }

    return io.report(2, match e {
      io.Error(input) => "glass: {input}"
      Unwritten(output) => "glass: can't write its output: {output.reason}"
      CantResume(why) => "glass: can't resume: {why.message()}"
      CantSave(why) => "glass: can't save: {why.message()}"
    })
  }

  0
}

pub fn main() -> u8 {
  options = read_options() catch e { return cli.report(e) }
  interruption.catching(() => run(options))
}

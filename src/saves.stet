// A season is saved as its seed, any chosen purse and its steps, and restored by playing them
// again. So a file can't hold a position that the rules wouldn't reach.
import io
import json { Json }
import ./descent { OpeningGrains }
import ./season { Season, Step }

data Saved { seed: Int, purse: OpeningGrains? = none, steps: List<Step> }

Saved is Json { is_saved = true }

// Every reason for refusing to resume a file.
pub type CantResume =
  | unreadable(io.Error)
  | empty
  | not_a_season
  | refused_step
  | other_seed
  | other_purse

pub fn CantResume.message(self) -> LogLine {
  match self {
    :unreadable(why) => "{why}"
    :empty => "the file is empty"
    :not_a_season => "the file is cut short, or isn't a season"
    :refused_step => "the file holds a move that the rules refuse"
    :other_seed => "--seed differs from the file's seed"
    :other_purse => "--purse differs from your first purse in the file"
  }
}

// The text ends with its closing brace, so no shorter part of it is a season.
pub fn encode(season: Season) -> Text {
  claim json.spells(result, Saved {
    seed: season.seed,
    purse: season.chosen_purse,
    steps: season.steps,
  })

  json.encode(Saved { seed: season.seed, purse: season.chosen_purse, steps: season.steps })
}

// Fails with CantResume.
pub fn restore(contents: [u8]) -> Season {
  claim every saved: Saved {
    if json.spells(contents, saved)
        and replayed(saved.seed, saved.purse, saved.steps) is some(season) {
      succeeds and result == season
    }
  }

  claim if succeeds { is_replayable(result) }

  saved = json.decode_saved<Saved>(contents) catch _ {
    fail if contents.is_empty() { CantResume.empty } else { CantResume.not_a_season }
  }

  var season = Season(saved.seed, saved.purse)
  for at, step in saved.steps {
    invariant season.steps == saved.steps[..at] and is_replayable(season)

    season.play(step) catch _ {
      proof refusal_is_final(saved.seed, saved.purse, saved.steps, at + 1)
      fail CantResume.refused_step
    }
  }

  season
}

// Only `replayed` calls these two, which wrap `Season.new` and `Season.play`. A spec function can't
// edit a season, so `after` returns the new one, or none if the step is refused. Both results are
// optional because a recursive spec function can't assume that the code it calls returns. A proof
// counts a call that doesn't return as none, and so can rely on the code's claims for any other.
fn started(seed: Int, purse: OpeningGrains?) -> Season? { Season(seed, purse) }

fn after(take season: Season, step: Step) -> Season? {
  season.play(step) catch _ { return none }
  season
}

spec fn replayed(seed: Int, purse: OpeningGrains?, steps: [Step]) -> Season? {
  last = steps.last() else return started(seed, purse)
  after(try replayed(seed, purse, steps[..steps.size - 1]), last)
}

// Whether the season is just what its seed, purse and steps make it, with nothing else to remember.
pub spec fn is_replayable(season: Season) -> Bool {
  replayed(season.seed, season.chosen_purse, season.steps) == season
}

// Once a step is refused, no later one makes a season of the steps again.
proof fn refusal_is_final(seed: Int, purse: OpeningGrains?, steps: [Step], count: Int) {
  require 0 <= count <= steps.size

  claim if replayed(seed, purse, steps[..count]) is none { replayed(seed, purse, steps) is none }

  if count < steps.size {
    refusal_is_final(seed, purse, steps[..steps.size - 1], count)
  }
}

// Nothing calls this. It's a function so that it can say that restoring never fails.
pub fn resuming_changes_nothing(season: Season) -> ProofOnly<Bool> {
  proved require is_replayable(season)
  claim succeeds and result

  restored = restore(encode(season))
  proof_only(restored == season)
}

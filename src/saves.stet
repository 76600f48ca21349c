// A season is saved as its seed and its steps, and restored by playing them again. So a file can't
// hold a position that the rules wouldn't reach.
import json { Json }
import ./season { Season, Step }

data Saved { seed: Int, steps: List<Step> }

Saved is Json { is_saved = true }

pub table Flaw | message: LogLine {
  empty        | "the file is empty"
  not_a_season | "the file is cut short, or isn't a season"
  refused_step | "the file holds a move that the rules refuse"
}

// The text ends with its closing brace, so no shorter part of it is a season.
pub fn encode(season: Season) -> Text {
  json.encode(Saved { seed: season.seed, steps: season.steps })
}

// Fails with a Flaw.
pub fn restore(contents: [u8]) -> Season {
  if contents.is_empty() { fail Flaw.empty }
  saved = json.decode_saved<Saved>(contents) catch _ { fail Flaw.not_a_season }
  var season = Season(saved.seed)
  for step in saved.steps {
    season.play(step) catch _ { fail Flaw.refused_step }
  }

  season
}

// The file in which a season is kept, and the rules for when it's resumed and saved.
import io
import ./descent { OpeningGrains }
import ./saves { CantResume }
import ./season { Season }
import ./season_scenes
import ./seeds
import ./session { Reply, Session }

// No season comes near this size, and the limit stops a wrong file from filling the memory.
const most_bytes = 1_000_000

pub type CantSave = unwritable(io.Error) | changed_meanwhile

pub fn CantSave.message(self) -> LogLine {
  match self {
    :unwritable(why) => "{why}"
    :changed_meanwhile => "something else has changed the file"
  }
}

// `contents` is what this run last read from the file or wrote to it.
pub type SeasonFile { path: Path, contents: List<u8>? = none }

pub fn SeasonFile.new(path: Path) -> SeasonFile { SeasonFile { path } }

// Returns none if there's no such file. Fails with CantResume.
fn SeasonFile.load(edit self) -> Season? {
  claim if succeeds and result is some(season) { saves.is_replayable(season) }

  contents = io.read(@path, most_bytes) catch e {
    if e.reason == :missing { return none }
    if e.reason == :too_large { fail CantResume.not_a_season }
    fail CantResume.unreadable(e)
  }

  season = saves.restore(contents)
  @contents = contents
  season
}

// A kill leaves the old file or the new one. Fails with CantSave.
pub fn SeasonFile.save(edit self, season: Season) {
  // Only a season that will be restored exactly is ever saved.
  proved require saves.is_replayable(season)

  contents = saves.encode(season).into_bytes()
  io.update(@path, most_bytes, found => {
    // Writing over another run's save would take back moves whose results it has shown.
    if found is some(bytes) and @contents != bytes { fail CantSave.changed_meanwhile }
    copy contents
  }) catch io.Error(e) {
    fail CantSave.unwritable(e)
  }

  @contents = contents
}

// Resumes the file's season, or else starts a new one. Returns it with its first scene.
pub fn open_season(seed: Int?, purse: OpeningGrains?, edit file: SeasonFile?) -> (Season, Text) {
  claim if succeeds { saves.is_replayable(result.0) }

  // New or resumed, the season opened with exactly the purse that was asked for.
  claim if succeeds and purse is some(grains) { result.0.first_purse() == grains }

  if edit file is some(kept) and kept.load() is some(season) {
    if seed is not none and seed != season.seed { fail CantResume.other_seed }
    if purse is some(grains) and grains != season.first_purse() { fail CantResume.other_purse }
    return (season, season_scenes.resumption(season))
  }

  season = Season(seed else seeds.fresh(), purse)
  if edit file is some(kept) { kept.save(season) }
  (season, season_scenes.opening(season))
}

// Replies to a line, once any step that it took in a kept season has been saved.
pub fn answer(edit session: Session, edit file: SeasonFile?, line: Str) -> Reply {
  require not session.is_over()
  proved require session.is_replayable()
  claim session.is_replayable()

  // If a line changes a kept season, there's no reply to show unless the change has been saved.
  claim (file is none) == (old file is none)
  claim if succeeds and file is not none and old session is :season(_) and session != old session {
    any SeasonFile.save(_, saved) returned _ { session == :season(saved) }
  }

  step_count = if session is :season(season) { season.steps.size } else { 0 }
  reply = session.respond(line)
  if session is :season(season) and season.steps.size > step_count and edit file is some(kept) {
    kept.save(season)
  }

  reply
}

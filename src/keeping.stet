// The file in which a season is kept.
import io
import ./saves { CantResume }
import ./season { Season }

// No season comes near this size, and the limit stops a wrong file from filling the memory.
const most_bytes = 1_000_000

pub type CantSave = unwritable(io.Error) | changed_meanwhile

pub fn CantSave.message(self) -> LogLine {
  match self {
    :unwritable(why) => "{why}"
    :changed_meanwhile => "something else has changed the file"
  }
}

// `contents` is what this run last read from the file or wrote to it.
pub type SeasonFile { path: Path, contents: List<u8>? = none }

pub fn SeasonFile.new(path: Path) -> SeasonFile { SeasonFile { path } }

// Returns none if there's no such file. Fails with CantResume.
pub fn SeasonFile.load(edit self) -> Season? {
  claim if succeeds and result is some(season) { saves.is_replayable(season) }

  contents = io.read(@path, most_bytes) catch e {
    if e.reason == :missing { return none }
    if e.reason == :too_large { fail CantResume.not_a_season }
    fail CantResume.unreadable(e)
  }

  season = saves.restore(contents)
  @contents = contents
  season
}

// A kill leaves the old file or the new one. Fails with CantSave.
pub fn SeasonFile.save(edit self, season: Season) {
  // Only a season that will be restored exactly is ever saved.
  proved require saves.is_replayable(season)

  contents = saves.encode(season).into_bytes()
  io.update(@path, most_bytes, found => {
    // Writing over another run's save would take back moves whose results it has shown.
    if found is some(bytes) and @contents != bytes { fail CantSave.changed_meanwhile }
    copy contents
  }) catch io.Error(e) {
    fail CantSave.unwritable(e)
  }

  @contents = contents
}

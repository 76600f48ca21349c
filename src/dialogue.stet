// Lines to and from the player.
import io
import system { FsError }
import ./interruption

pub data Unwritten { reason: FsError }

// Writes the text and a line end at once, so that a failure is known before the game goes on.
pub fn show(text: Str) {
  io.write_stdout("{text}\n") catch e { fail Unwritten { reason: e.reason } }
}

// Returns none once the input has ended, or after Ctrl-C.
pub fn read_line(edit input: io.Reader) -> Text? {
  // A line counts only once it has its line end.
  claim if succeeds and result is not none { wait_for_line returned true }
  claim before io.Reader.read_line(_, _) { last wait_for_line returned true }

  if interruption.poll() { return none }
  if wait_for_line(edit input) { return input.read_line().map(line => line.utf8_lossy()) }
  if not input.buffered().is_empty() {
    show("\nYour last line was unfinished, so it wasn't played.")
  }

  none
}

// Returns false if the input ends first.
fn wait_for_line(edit input: io.Reader) -> Bool {
  claim if succeeds { result == input.buffered().has('\n') }

  var searched: Size = 0
  while not input.buffered()[searched..].has('\n') {
    invariant searched <= input.buffered().size and not input.buffered()[..searched].has('\n')

    searched = input.buffered().size
    if input.fill(searched + 1) == searched { return false }
  }

  true
}

// Ctrl-C, from the key to the end of the program.
//
// 1. `catching` runs the whole game, and cancels it when the signal arrives.
// 2. The game stops at its next read, write or save, which now fails. A line that has already
//    arrived needs no read, so `dialogue.read_line` asks `poll` first.
// 3. That failure isn't a fault. Once a game has begun, `with_closing` drops it and prints the
//    closing line. Before then there's no such line, and main asks `has_come` to keep quiet.
// 4. `catching` ends the program by the signal, as a shell expects.
import sockets { Signals }
import tasks

// What a shell reports for a program that Ctrl-C ended.
pub const exit_code: u8 = 130

// After Ctrl-C, the closing line waits this long for an output that nobody is reading.
const closing_time = 5s

// Returns the exit code of `run`, unless Ctrl-C ends the program.
pub inline fn catching(run: fn() -> u8) -> u8 {
  (code, received) = sockets.until_signal([:int], closing_time, run)
  if received is some(signal) { Signals.exit_with_signal(signal) }
  code
}

// Whether Ctrl-C has been noticed, which only happens at a wait.
pub fn has_come() -> Bool { tasks.is_canceled() }

// Like `has_come`, but first waits for no time, so that a new Ctrl-C is noticed.
pub fn poll() -> Bool { tasks.sleep(0s) != :woke }

// Calls `talk` and then `close`, even if Ctrl-C has cut the talk short. Any other failure of the
// talk is passed on, without closing.
pub inline fn with_closing<E>(talk: fn() fails E, close: fn() fails E) {
  talk() catch e {
    if not has_come() { fail e }
  }

  as_cleanup(close)
}

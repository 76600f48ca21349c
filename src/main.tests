// These tests run the real main on a simulated machine.
import server/scenarios {
  HostProcess, becomes_true, read_file, remove_file, run_command, start_command, write_file,
}
import ./game { Game }
import ./purse { Move }
import ./session
import ./test_helpers/running {
  expect_refusal, expect_resumes_at, kept_steps, play_kept, play_unkept, resume, season_7,
  season_lines, type_until, with_tool,
}
import ./test_helpers/text { typed }

test "every line goes to the game as it was typed, and every reply is printed" (
  seed: Int,
  moves: [Move; 12],
) with scenarios {
  lines =
    moves.flat_map(move => [Text("1o"), "", typed(move), "watch"]) + List.filled(12, Text("pass"))
  var game = Game(seed), expected = session.opening(game)
  for line in lines {
    if game.offer() is not none { expected += "\n" + session.respond(edit game, line).text }
  }

  with_tool(() => {
    expect run_command("--seed {seed}", input: lines.join("\n") + "\n").stdout
      == "{expected}\n\nTo fall this way again, use --seed {seed}\n"
  })
}

test "each line is answered as it arrives" with scenarios {
  with_tool(() => {
    process = start_command("--seed 7")
    expect becomes_true(1s, () => process.stdout().contains("Your bid?"))
    process.type_text("pass\r\n")
    expect becomes_true(1s, () => process.stdout().contains("(2 of 12)"))
    process.type_text("quit\n")
    expect process.wait_for_exit(1s) == 0
  })
}

test "the end of the input stops the game quietly, and gives nothing away" with scenarios {
  with_tool(() => {
    run = run_command("--seed 7")
    expect run.exit_code == 0
    expect run.stdout.ends_with(
      "(You may add oil or speck.)\n\nTo fall this way again, use --seed 7\n"
    )
  })
}

test "a wrong option exits with 2" with scenarios {
  with_tool(() => {
    expect run_command("--seed deep").exit_code == 2
    expect run_command("--help").stdout.contains("usage")
  })
}

test "a reader that goes away ends the game with 141" with scenarios {
  with_tool(() => {
    process = start_command("")
    process.close_output()
    expect process.wait_for_exit(1m) == 141 and process.stderr() == ""
  })
}

test "any other purse is told what's allowed, and nothing is played or written" with scenarios {
  purse = each("39", "61", "44.5", "forty", "0", "-45", "-x", "99999999999999999999", "")
  others = each("", "--season --keep dive")
  with_tool(() => {
    expect_refusal("{others} --purse {purse}", "--purse has to be a whole number from 40 to 60")
    expect read_file("dive") is none
  })
}

test "the help lists --purse, and what's allowed" with scenarios {
  with_tool(() => {
    expect run_command("--help").stdout
      .contains("--purse N      open with this many grains (40 to 60)\n")
  })
}

const unplayed = "Your last line was unfinished, so it wasn't played.\n"

test "a bid with no line end isn't played or saved" with scenarios {
  with_tool(() => {
    expect play_kept(season_7, "41").ends_with("speck.)\n\n{unplayed}")
    expect_resumes_at(1)
  })
}

test "a single fall plays a bid only once it has its LF or CR LF" with scenarios {
  line_end = each("\n", "\r\n")
  with_tool(() => {
    cut = play_unkept("--seed 7", "pass{line_end}41")
    expect cut.contains("(2 of 12)") and not cut.contains("(3 of 12)")
    expect cut.ends_with("You have 54 grains. Your bid? (You may add oil or speck.)\n\n{unplayed}")

    whole = play_unkept("--seed 7", "pass{line_end}41{line_end}")
    expect whole.contains("The rim of pores is yours") and whole.contains("You have 13 grains.")
    expect not whole.contains("unfinished")
  })
}

test "next with no line end doesn't begin another fall" with scenarios {
  with_tool(() => {
    told = play_kept(season_7, "pass\n".repeat(12) + "next")
    expect told.ends_with("ready to fall again.\n\n{unplayed}")
    expect resume(season_7, "").starts_with("Fall 1 of 5 has ended")
  })
}

type Entry = bid(Move) | next | watch | blank

fn Entry.line(self) -> Text {
  match self {
    :bid(move) => typed(move)
    :next => "next"
    :watch => "watch"
    :blank => ""
  }
}

// Plays a new kept season, or else a single fall.
fn play_afresh(is_kept: Bool, lines: Str) -> Text {
  remove_file("dive")
  if is_kept { play_kept(season_7, lines) } else { play_unkept("--seed 7", lines) }
}

// The passes leave a season two moves from its first seabed, and a single fall can't reach its own.
test "wherever the input is cut, just its whole lines are played and saved" (
  entries: [Entry; 4],
  has_cr: Bool,
  is_kept: Bool,
) with scenarios {
  set_time_limit(120s)
  passes = "pass\n".repeat(if is_kept { 10 } else { 0 })
  with_tool(() => {
    var whole = copy passes
    for line in entries.map(entry => entry.line() + if has_cr { "\r" } else { "" }) {
      (told, kept) = (play_afresh(is_kept, whole), read_file("dive"))
      for size in 1..=line.size {
        expect play_afresh(is_kept, whole + line[..size]) == "{told}\n{unplayed}"
        expect read_file("dive") == kept
      }

      whole += "{line}\n"
    }
  })
}

test "a line may come in pieces, and the first may have a byte-order mark" with scenarios {
  with_tool(() => {
    process = start_command("--seed 7")
    for byte in "\u{feff}pass\r\n41\n".bytes {
      process.type_bytes([byte])
      scenarios.wait(10ms)
    }

    process.close_input()
    expect process.wait_for_exit(1s) == 0
    expect process.stdout() == run_command("--seed 7", input: "pass\n41\n").stdout
  })
}

// An output that takes just so many more prints, as a disk that's filling up does.
shared type FillingOutput { room: Int, written: List<u8> = [] }

FillingOutput is Stdout {
  fn write(edit self, data: [u8]) { _ = @write_unbuffered(data, 0) }

  fn flush(self) -> Stdout.flush {
    if @room < 0 { :failed(:full) } else { :done }
  }

  fn write_unbuffered(edit self, data: [u8], _more_ms: Int) -> Stdout.write_unbuffered {
    @room -= 1
    if @room < 0 { return :failed(:full) }
    @written.extend(data)
    :done
  }
}

FillingOutput is Console {
  fn print(edit self, text: Str) { @write("{text}\n") }
  fn line(edit self, line: LogLine) { @print("{line}") }
}

// With ROOM=n in front of a command, only its first n prints can be written.
fn with_filling_output(scene: fn()) {
  scenarios.run(() => {
    room = Env.get("ROOM")?.to_int() else return main()
    var output = FillingOutput { room }
    exit_code = with Stdout, Console = edit output { main() }
    Stdout.write(output.written)
    exit_code
  }, autostart: false, scene)
}

fn expect_unwritten(run: scenarios.CommandResult) {
  expect run.exit_code == 2 and run.stderr == "glass: can't write its output: the disk is full\n"
}

test "a game that can show nothing says so, and plays nothing" with scenarios {
  with_filling_output(() => {
    for arguments in ["--season --seed 7 --keep dive", "--seed 7", "--season --seed 7"] {
      expect_unwritten(run_command("ROOM=0 {arguments}", input: season_lines("pass\n".repeat(12))))
    }

    expect_resumes_at(1)
  })
}

test "a move whose result can't be written stays saved, and is the last" with scenarios {
  with_filling_output(() => {
    run = run_command(
      "ROOM=2 --season --seed 7 --keep dive",
      input: season_lines("pass\n".repeat(12)),
    )
    expect_resumes_at(3)
    expect run.stdout.contains("(2 of 12)") and not run.stdout.contains("(3 of 12)")
    expect_unwritten(run)
  })
}

// Gives the file dive these contents, or removes it.
fn reset_file(contents: Str?) {
  if contents is some(text) { write_file("dive", text) } else { remove_file("dive") }
}

test "whichever print fails, the game stops there, at most one step ahead" with scenarios {
  saved: Str? = each(none, `{"seed":7,"steps":[]}`)
  last_line = each("quit\n", "41", "")
  lines = List.filled(12, Text("pass\n")) + ["14\n", "next\n", "watch\n", "3 oil\n", last_line]
  arguments = "--season --seed 7 --keep dive"
  with_filling_output(() => {
    reset_file(saved)
    whole = run_command(arguments, input: lines.join(""))

    // The first scene, a reply to each line and the closing line are all printed.
    for room in 0..2 + lines.count(line => not line.is_empty()) {
      reset_file(saved)
      run = run_command("ROOM={room} {arguments}", input: lines.join(""))
      kept = kept_steps()
      expect_unwritten(run)
      expect whole.stdout.starts_with(run.stdout)

      // The print that failed was the reply to the last of these lines.
      reset_file(saved)
      _ = run_command(arguments, input: lines.first_items(room).join(""))
      expect kept == kept_steps()
    }
  })
}

// Presses Ctrl-C, and returns all that the game printed before it ended as interrupted.
fn interrupt(process: HostProcess) -> Text {
  process.signal(:int)
  expect process.wait_for_exit(1s) == 130 and process.stderr() == ""
  process.stdout()
}

test "Ctrl-C gives the options that play the same game again" with scenarios {
  arguments = each("--purse 45", "--purse 45 --season")
  with_tool(() => {
    process = start_command(arguments)
    type_until(process, "10\n", "(2 of 12)")
    told = interrupt(process)
    options = told.cut_text(" again, use ").1 else panic("there's a closing line")
    expect options.ends_with(" --purse 45\n")
    expect run_command(options.trim(), input: "10\n").stdout == told
  })
}

test "Ctrl-C drops a half-typed bid, and says nothing of it" with scenarios {
  with_tool(() => {
    process = start_command("--season --seed 7 --keep dive")
    type_until(process, "pass\n41", "(2 of 12)")
    printed = process.stdout()
    expect interrupt(process) == "{printed}\nTo play this season again, use --season --seed 7\n"
    expect_resumes_at(2)
  })
}

// A save takes some milliseconds, so the signal comes before, during and after each of them.
test "whenever Ctrl-C comes, I get one closing line and keep every move that I saw" with scenarios {
  with_tool(() => {
    var prompt_counts = Set<Int>()
    for delay in 0..100 {
      remove_file("dive")
      process = start_command("--season --seed 7 --keep dive")
      process.type_text("pass\n".repeat(3) + "41")
      scenarios.wait(1ms * delay)
      told = interrupt(process)
      prompt_count = told.count("Your bid?")
      prompt_counts.add(prompt_count)
      if prompt_count == 0 {
        // The game hadn't begun, or else its opening was cut off.
        expect told == "" or told == "\nTo play this season again, use --season --seed 7\n"
        expect read_file("dive") is none or kept_steps().is_empty()
        continue
      }

      seen = prompt_count - 1
      expect told == run_command("--season --seed 7", input: "pass\n".repeat(seen)).stdout
      kept = kept_steps()
      expect seen <= kept.size <= seen + 1 and kept.all(step => step == :move(Move {}))
    }

    expect prompt_counts == Set.of([0, 1, 2, 3, 4])
  })
}

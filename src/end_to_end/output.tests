// What happens when the game's output can't be written.
import server/scenarios { read_file, remove_file, run_command, start_command, write_file }
import ../main
import ../test_helpers/running {
  expect_resumes_at, kept_steps, play_kept, season_7, season_lines, with_tool,
}

// An output that takes just so many more prints, as a disk that's filling up does.
shared type FillingOutput { room: Int, written: List<u8> = [] }

FillingOutput is Stdout {
  fn write(edit self, data: [u8]) { _ = @write_unbuffered(data, 0) }

  fn flush(self) -> Stdout.flush {
    if @room < 0 { :failed(:full) } else { :done }
  }

  fn write_unbuffered(edit self, data: [u8], _more_ms: Int) -> Stdout.write_unbuffered {
    @room -= 1
    if @room < 0 { return :failed(:full) }
    @written.extend(data)
    :done
  }
}

FillingOutput is Console {
  fn print(edit self, text: Str) { @write("{text}\n") }
  fn line(edit self, line: LogLine) { @print("{line}") }
}

// With ROOM=n in front of a command, only its first n prints can be written.
fn with_filling_output(scene: fn()) {
  scenarios.run(() => {
    room = Env.get("ROOM")?.to_int() else return main.main()
    var output = FillingOutput { room }
    exit_code = with Stdout, Console = edit output { main.main() }
    Stdout.write(output.written)
    exit_code
  }, autostart: false, scene)
}

fn expect_unwritten(run: scenarios.CommandResult) {
  expect run.exit_code == 2 and run.stderr == "glass: can't write its output: the disk is full\n"
}

// Gives the file dive these contents, or removes it.
fn reset_file(contents: Str?) {
  if contents is some(text) { write_file("dive", text) } else { remove_file("dive") }
}

test "a reader that goes away ends the game with 141" with scenarios {
  with_tool(() => {
    process = start_command("")
    process.close_output()
    expect process.wait_for_exit(1m) == 141 and process.stderr() == ""
  })
}

test "a game that can show nothing says so, and plays nothing" with scenarios {
  with_filling_output(() => {
    for arguments in ["--season --seed 7 --keep dive", "--seed 7", "--season --seed 7"] {
      expect_unwritten(run_command("ROOM=0 {arguments}", input: season_lines("pass\n".repeat(12))))
    }

    expect_resumes_at(1)
  })
}

test "a move whose result can't be written stays saved, and is the last" with scenarios {
  with_filling_output(() => {
    run = run_command(
      "ROOM=2 --season --seed 7 --keep dive",
      input: season_lines("pass\n".repeat(12)),
    )
    expect_resumes_at(3)
    expect run.stdout.contains("(2 of 12)") and not run.stdout.contains("(3 of 12)")
    expect_unwritten(run)
  })
}

test "a finished season that can't be shown says so, and is left as it was" with scenarios {
  with_filling_output(() => {
    _ = play_kept(season_7, season_lines("pass\n".repeat(12)))
    saved = read_file("dive")
    expect_unwritten(run_command("ROOM=0 --season --keep dive"))
    expect read_file("dive") == saved
  })
}

test "whichever print fails, the game stops there, at most one step ahead" with scenarios {
  saved: Str? = each(none, `{"seed":7,"steps":[]}`)
  last_line = each("quit\n", "41", "")
  lines = List.filled(12, Text("pass\n")) + ["14\n", "next\n", "watch\n", "3 oil\n", last_line]
  arguments = "--season --seed 7 --keep dive"
  with_filling_output(() => {
    reset_file(saved)
    whole = run_command(arguments, input: lines.join(""))

    // The first scene, a reply to each line and the closing line are all printed.
    for room in 0..2 + lines.count(line => not line.is_empty()) {
      reset_file(saved)
      run = run_command("ROOM={room} {arguments}", input: lines.join(""))
      kept = kept_steps()
      expect_unwritten(run)
      expect whole.stdout.starts_with(run.stdout)

      // The print that failed was the reply to the last of these lines.
      reset_file(saved)
      _ = run_command(arguments, input: lines.first_items(room).join(""))
      expect kept == kept_steps()
    }
  })
}

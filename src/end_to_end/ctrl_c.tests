// Leaving by Ctrl-C. test/leaving.py also tries it at a real terminal.
import server/scenarios { HostProcess, read_file, remove_file, run_command, start_command }
import ../purse { Move }
import ../test_helpers/running { expect_resumes_at, kept_steps, play_kept, type_until, with_tool }

// Presses Ctrl-C, and returns all that the game printed before it ended as interrupted.
fn interrupt(process: HostProcess) -> Text {
  process.signal(:int)
  expect process.wait_for_exit(1s) == 130 and process.stderr() == ""
  process.stdout()
}

test "Ctrl-C gives the options that play the same game again" with scenarios {
  arguments = each("--purse 45", "--purse 45 --season")
  with_tool(() => {
    process = start_command(arguments)
    type_until(process, "10\n", "(2 of 12)")
    told = interrupt(process)
    options = told.cut_text(" again, use ").1 else panic("there's a closing line")
    expect options.ends_with(" --purse 45\n")
    expect run_command(options.trim(), input: "10\n").stdout == told
  })
}

test "Ctrl-C drops a half-typed bid, and says nothing of it" with scenarios {
  with_tool(() => {
    process = start_command("--season --seed 7 --keep dive")
    type_until(process, "pass\n41", "(2 of 12)")
    printed = process.stdout()
    expect interrupt(process) == "{printed}\nTo play this season again, use --season --seed 7\n"
    expect_resumes_at(2)
  })
}

test "Ctrl-C in a resumed season gives its first options, and saves nothing" with scenarios {
  options = "--season --seed 7 --purse 41"
  with_tool(() => {
    _ = play_kept(options, "pass\n".repeat(12))
    saved = read_file("dive")
    process = start_command("--season --keep dive")
    type_until(process, "", "Type next when you are ready to fall again.")
    told = interrupt(process)
    expect told.starts_with("Fall 1 of 5 has ended")
    expect told.ends_with("\nTo play this season again, use {options}\n")
    expect read_file("dive") == saved
  })
}

// A save takes some milliseconds, so the signal comes before, during and after each of them.
test "whenever Ctrl-C comes, I get one closing line and keep every move that I saw" with scenarios {
  with_tool(() => {
    var prompt_counts = Set<Int>()
    for delay in 0..100 {
      remove_file("dive")
      process = start_command("--season --seed 7 --keep dive")
      process.type_text("pass\n".repeat(3) + "41")
      scenarios.wait(1ms * delay)
      told = interrupt(process)
      prompt_count = told.count("Your bid?")
      prompt_counts.add(prompt_count)
      if prompt_count == 0 {
        // The game hadn't begun, or else its opening was cut off.
        expect told == "" or told == "\nTo play this season again, use --season --seed 7\n"
        expect read_file("dive") is none or kept_steps().is_empty()
        continue
      }

      seen = prompt_count - 1
      expect told == run_command("--season --seed 7", input: "pass\n".repeat(seen)).stdout
      kept = kept_steps()
      expect seen <= kept.size <= seen + 1 and kept.all(step => step == :move(Move {}))
    }

    expect prompt_counts == Set.of([0, 1, 2, 3, 4])
  })
}

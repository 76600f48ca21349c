// What a kept season saves, even when the disk fails or something else touches the file.
import server/scenarios {
  power_loss, read_file, remove_file, run_command, set_disk_fault, start_command,
}
import ../purse { Move }
import ../season { Step }
import ../test_helpers/running { kept_steps, play_kept, resume, season_7, type_until, with_tool }

test "only a move that's played is saved, however it was typed" with scenarios {
  lines = "watch\nstandings\n59\nnext\noil\nBid 014 OIL\npass speck\nquit\n"
  with_tool(() => {
    expect play_kept(season_7, lines).ends_with(
      "\nYou have 44 grains. The oil holds you up. Your bid?\n"
        + "You let go, and the water carries you on.\n"
    )
    expect read_file("dive") == `{"seed":7,"steps":[{"move":{"bid":14,"trick":"oil"}}]}`
  })
}

test "a save that fails ends the run, and its move's result isn't shown" with scenarios {
  (lines, shown, step) =
    each(("", "Your bid?", "14\n"), ("pass\n".repeat(12), "Type next", "next\n"))
  fault = each(scenarios.DiskFault.full, :error)
  with_tool(() => {
    process = start_command("--season --seed 7 --keep dive")
    type_until(process, lines, shown)
    (printed, saved) = (process.stdout(), read_file("dive"))
    set_disk_fault(fault)
    process.type_text(step)
    expect process.wait_for_exit(1s) == 2 and process.stderr().contains("can't save")
    set_disk_fault(:ok)
    expect process.stdout() == printed and read_file("dive") == saved
  })
}

// NOTES.md says why the old file isn't put back.
test "if only the folder's sync fails, the move is kept but its result isn't shown" with scenarios {
  with_tool(() => {
    process = start_command("--season --seed 7 --keep dive")
    type_until(process, "", "Your bid?")
    printed = process.stdout()
    set_disk_fault(:error_after(1))
    process.type_text("14\n")
    expect process.wait_for_exit(1s) == 2 and process.stderr().contains("can't save")
    set_disk_fault(:ok)
    expect process.stdout() == printed and kept_steps() == [:move(Move { bid: 14 })]
  })
}

test "whatever fails, the season resumes with every move whose result was shown" with scenarios {
  steps: List<Step> = [:move(Move { bid: 3 }), :next, :move(Move { trick: :oil })]
  with_tool(() => {
    _ = play_kept(season_7, "pass\n".repeat(11))
    run = simulate(() => run_command("--season --keep dive", input: "3\nnext\npass oil\n"))
    shown =
      ["The seabed", "The second fall", "oil holds you"].count(text => run.stdout.contains(text))
    power_loss()
    kept = kept_steps()[11..]
    expect kept.size >= shown and kept == steps[..kept.size]
    expect run.exit_code != 0 or shown == 3
    expect resume(season_7, "").contains("Standings")
  })
}

test "whatever fails as a season starts, the same command works afterward" with scenarios {
  with_tool(() => {
    run = simulate(() => run_command("--season --seed 7 --keep dive"))
    power_loss()
    expect run.stdout == "" or read_file("dive") is not none
    expect play_kept(season_7, "").contains("(1 of 12)")
  })
}

test "of two runs that move at once in one file, one is shown and the other refused"
    with scenarios {
  with_tool(() => {
    _ = play_kept(season_7, "")
    runs = [start_command("--season --keep dive"), start_command("--season --keep dive")]
    for run in runs { type_until(run, "", "Your bid?") }
    simulate(only: [], () => {
      for at, run in runs { run.type_text("{at + 1}\nquit\n") }
      for run in runs { _ = run.wait_for_exit(1m) }
    })

    [:move(kept)] = kept_steps() else panic("just one move is kept")
    (first, second) = (runs[kept.bid - 1], runs[2 - kept.bid])
    expect first.exit_code() == 0 and first.stdout().contains("(2 of 12)")
    expect second.exit_code() == 2 and not second.stdout().contains("(2 of 12)")
    expect second.stderr().contains("something else has changed the file")
  })
}

test "a file that's removed during a season is written again" with scenarios {
  with_tool(() => {
    process = start_command("--season --seed 7 --keep dive")
    type_until(process, "pass\n", "(2 of 12)")
    remove_file("dive")
    type_until(process, "pass\n", "(3 of 12)")
    expect kept_steps().size == 2
  })
}

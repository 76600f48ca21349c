// Taking up a kept season again, and the files and options that are refused.
import server/scenarios { read_file, run_command, start_command, write_file }
import ../test_helpers/running {
  before_closing_line, expect_refusal, play_kept, play_unkept, resume, season_7, season_lines,
  type_until, with_tool,
}

// Up to the oil that's taken at the third depth of the second fall.
const until_oil = "pass\n".repeat(12) + "next\n14\npass\npass oil\n"

test "a season that's quit or killed goes on just as if it hadn't stopped" with scenarios {
  is_killed = each(true, false)
  rest =
    "pass speck\nwatch\nstandings\n" + "3\n".repeat(9) + "next\n{"9\npass\n".repeat(12)}".repeat(3)
  with_tool(() => {
    first = start_command("--season --seed 7 --keep dive")
    type_until(first, until_oil, "The oil holds you up.")
    if is_killed { first.signal(:kill) } else { first.type_text("quit\n") }
    expect first.wait_for_exit(1s) is not none

    greeting = resume(season_7, "")
    expect greeting.starts_with("Fall 2 of 5 goes on.\n\nStandings    Fall 1  Rings")
    expect greeting.contains("\nYou: ") and greeting.contains(" you, ")
    expect greeting.contains("(4 of 12)") and greeting.ends_with("holds you up. Your bid?\n")

    resumed = resume(season_7, rest).trim_prefix(greeting)
    expect resumed.starts_with("Your last trick hasn't worn off yet.")
    unbroken = play_unkept(season_7, until_oil + rest)
    expect unbroken == play_unkept(season_7, until_oil) + resumed

    finished = resume(season_7, "next\nhelp\n")
    expect finished.starts_with("Standings") and finished.contains(" the season, with ")
    expect unbroken.ends_with(finished)
  })
}

test "stopping after every line changes no reply" with scenarios {
  lines = season_lines("14 oil\n" + "pass\n".repeat(11)).lines()
  with_tool(() => {
    var pieced = play_kept(season_7, "")
    for line in lines {
      greeting = resume(season_7, "")
      expect greeting.lines().all(shown => shown.size < 80)
      expect greeting.contains("Type next") == (line == "next")
      expect not greeting.contains("WEIGHT OF GLASS")
      pieced += resume(season_7, "{line}\n").trim_prefix(greeting)
    }

    expect pieced == play_unkept(season_7, lines.join("\n") + "\n")
  })
}

test "a kept season takes only its own seed, and only with --season" with scenarios {
  with_tool(() => {
    expect_refusal("--keep dive", "--keep needs --season")
    _ = play_kept(season_7, until_oil)
    expect_refusal("--season --seed 8 --keep dive", "--seed differs")
    expect_refusal("--keep dive", "--keep needs --season")
    expect play_kept(season_7, "").contains("(4 of 12)")
  })
}

test "a file that can't be resumed is refused, and left as it was" with scenarios {
  with_tool(() => {
    _ = play_kept(season_7, until_oil)
    saved = read_file("dive") else panic("the season was saved")
    for (contents, why) in [
      (Text(""), "is empty"),
      ("eggs\nmilk\n", "isn't a season"),
      (Text(saved[..saved.size / 2]), "cut short"),
      (saved.replace("14", "59"), "a move that the rules refuse"),
    ] {
      write_file("dive", contents)
      expect_refusal("--season --keep dive", why)
    }

    expect_refusal("--season --keep nowhere/dive", "can't save")
  })
}

test "a kept season remembers its chosen purse, and takes no other" with scenarios {
  options = "--season --seed 7 --purse 60"
  with_tool(() => {
    _ = play_kept(options, "pass\nquit\n")
    resumed = resume(options, "")
    expect resumed.contains("(2 of 12)") and resumed.contains("You have 60 grains.")
    expect before_closing_line(run_command("--season --purse 60 --keep dive"), options) == resumed
    expect_refusal("--season --purse 59 --keep dive", "--purse differs")

    // The seed's own purse was never this season's.
    expect_refusal("--season --purse 58 --keep dive", "--purse differs")
  })
}

test "if the seed and the purse both differ, only the seed is reported" with scenarios {
  with_tool(() => {
    _ = play_kept("--season --seed 7 --purse 41", "pass\n".repeat(12))
    saved = read_file("dive")
    expect run_command("--season --seed 8 --purse 50 --keep dive") == scenarios.CommandResult {
      exit_code: 2,
      stderr: "glass: can't resume: --seed differs from the file's seed\n",
    }

    expect read_file("dive") == saved
  })
}

test "a season with a purse from another band resumes as if it hadn't stopped" with scenarios {
  options = "--season --seed 7 --purse 41"
  (before, rest) = ("30\n" + "pass\n".repeat(11) + "next\n", "9\npass\n".repeat(6) + "next\n")
  with_tool(() => {
    begun = play_kept(options, before)
    greeting = before_closing_line(run_command("--season --purse 41 --keep dive"), options)

    // It's the first fall's purse that counts, and not this fall's.
    expect greeting.contains("You have 51 grains.")
    expect_refusal("--season --purse 51 --keep dive", "--purse differs")

    resumed = resume(options, rest.repeat(4)).trim_prefix(greeting)
    expect resumed.contains("~ The last page ~")
    expect begun + resumed == play_unkept(options, before + rest.repeat(4))
  })
}

test "a season that was kept before --purse resumes, and takes just its dealt one" with scenarios {
  arguments = each("--season --keep dive", "--season --purse 58 --keep dive")
  with_tool(() => {
    write_file("dive", `{"seed":7,"steps":[{"move":{"bid":0}}]}`)
    expect_refusal("--season --purse 60 --keep dive", "--purse differs")
    told = before_closing_line(run_command(arguments, input: "pass\n"), season_7)
    greeting = told.cut_text("Your bid?").0
    expect greeting.contains("(2 of 12)") and greeting.contains("You have 58 grains.")
    expect read_file("dive") == `{"seed":7,"steps":[{"move":{"bid":0}},{"move":{"bid":0}}]}`
  })
}

// Runs the real main on a simulated machine, where a season is always kept in the file dive.
import server/scenarios { HostProcess, becomes_true, read_file, run_command }
import ../main
import ../saves
import ../season { Step }

pub fn with_tool(scene: fn()) { scenarios.run(main.main, autostart: false, scene) }

pub const season_7 = "--season --seed 7"

// The lines of a whole season, with these for each fall.
pub fn season_lines(fall: Str) -> Text { "{fall}next\n".repeat(4) + fall }

// Expects a clean exit, and a closing line with these options. Returns what was printed before it.
pub fn before_closing_line(run: scenarios.CommandResult, options: Str) -> Text {
  expect run.exit_code == 0 and run.stderr == ""
  again = if options.starts_with("--season") { "play this season" } else { "fall this way" }
  closing = "\nTo {again} again, use {options}\n"
  expect run.stdout.ends_with(closing)
  Text(run.stdout.trim_suffix(closing))
}

// Plays with just these options.
pub fn play_unkept(options: Str, lines: Str) -> Text {
  before_closing_line(run_command(options, input: lines), options)
}

// Plays with these options, and keeps the season in the file dive.
pub fn play_kept(options: Str, lines: Str) -> Text {
  before_closing_line(run_command("{options} --keep dive", input: lines), options)
}

// Resumes the file dive with no --seed or --purse. Only the closing line gives `first_options`.
pub fn resume(first_options: Str, lines: Str) -> Text {
  before_closing_line(run_command("--season --keep dive", input: lines), first_options)
}

// Types the lines, and waits for the text to be shown.
pub fn type_until(process: HostProcess, lines: Str, shown: Str) {
  process.type_text(lines)
  expect becomes_true(1s, () => process.stdout().contains(shown))
}

pub fn kept_steps() -> List<Step> {
  saves.restore(read_file("dive") else panic("the season was saved")).steps
}

// Expects a refusal before any bid is asked for, which leaves the file as it was.
pub fn expect_refusal(arguments: Str, why: Str) {
  before = read_file("dive")
  run = run_command(arguments, input: "pass\n")
  expect run.exit_code == 2 and run.stdout == "" and run.stderr.contains(why)
  expect read_file("dive") == before
}

// Expects the kept season of seed 7 to resume at this depth of its first fall, with no glass spent.
pub fn expect_resumes_at(depth: Int) {
  greeting = resume(season_7, "")
  expect greeting.starts_with("Fall 1 of 5 goes on.") and greeting.contains("({depth} of 12)")
  expect greeting.contains("You have 58 grains.")
}

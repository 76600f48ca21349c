// A season that isn't kept, from the command line to the closing line.
import server/scenarios { run_command }
import ../season { Season }
import ../session { Session }
import ../test_helpers/fairness { expect_fair }
import ../test_helpers/running { play_unkept, season_7, season_lines, with_tool }
import ../test_helpers/text { lines_starting, ornaments_told, purses_told, squeezed }

test "a season of passes is dealt fairly, earns nothing and ends by itself" with scenarios {
  with_tool(() => {
    run = run_command("--season --seed 7", input: season_lines("pass\n".repeat(12)) + "unread\n")
    expect run.exit_code == 0 and run.stderr == "" and run.stdout.count("Your bid?") == 60
    expect_fair(purses_told(run.stdout))
    expect run.stdout.count("You earn 0 points") == 5
    expect lines_starting(run.stdout, "You   ")[4].ends_with("0      0")
    expect run.stdout.ends_with("snow again.\n\nTo play this season again, use --season --seed 7\n")
  })
}

test "bidding 14 meets the same purses and ornaments as passing" with scenarios {
  var session = Session.season(Season(7)), input = ""
  while not session.is_over() {
    can_bid = session.game().your_view().purse.grains >= 14
    line = if session.game().offer() is none { "next" } else if can_bid { "14" } else { "pass" }
    _ = session.respond(line)
    input += "{line}\n"
  }

  with_tool(() => {
    passing = run_command("--season --seed 7", input: season_lines("pass\n".repeat(12))).stdout
    bidding = run_command("--season --seed 7", input: input).stdout
    expect bidding.contains("is yours, for 14") and ornaments_told(bidding).size == 60
    expect ornaments_told(bidding) == ornaments_told(passing)
    purses = [bidding, passing].map(told => {
      lines_starting(told, "purse  ").map(line => squeezed(line))
    })

    expect purses[0].size == 5 and purses[0] == purses[1]
  })
}

test "the seed that's printed gives the same season again, even after quitting" with scenarios {
  with_tool(() => {
    moves = "pass\n".repeat(12) + "next\n14 oil\nquit\npass\n"
    first = run_command("--season", input: moves)
    expect first.exit_code == 0 and first.stdout.contains("carries you on.\n\nTo play this season")
    seed = first.stdout.words().last() else panic("the seed is the last word")
    expect run_command("--season --seed {seed}", input: moves) == first
  })
}

test "between falls, help lists the season's commands and quit lets go" with scenarios {
  fall = "pass\n".repeat(12)
  with_tool(() => {
    told = play_unkept(season_7, fall)
    help = play_unkept(season_7, fall + "help\n").trim_prefix(told)
    expect lines_starting(help, "standings ").size == 1 and lines_starting(help, "next ").size == 1
    expect help.ends_with("\nType next when you are ready to fall again.\n")
    expect play_unkept(season_7, fall + "quit\n")
      == "{told}You let go, and the water carries you on.\n"
  })
}

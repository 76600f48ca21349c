// What --purse changes, in a single fall and in a season, and what it leaves alone.
import server/scenarios { run_command }
import ../test_helpers/fairness { expect_fair }
import ../test_helpers/running { play_unkept, season_7, season_lines, with_tool }
import ../test_helpers/text { lines_starting, ornaments_told, purses_told, squeezed }

test "with a purse of 40, I can bid 40 and no more, among the usual companions" with scenarios {
  with_tool(() => {
    told = play_unkept("--seed 77 --purse 40", "41\n40\n" + "pass\n".repeat(11))
    opening = told.cut_text("Your bid?").0
    expect opening.contains("You have 40 grains.")
    expect lines_starting(opening, "Old Pillbox ")[0].contains("just below you")
    expect lines_starting(opening, "Needle and Little Moon ")[0].contains("well below you")
    expect lines_starting(opening, "Ribbon ")[0].contains("far below")
    expect told.count("You don't have that much glass.") == 1
    expect told.contains("The rim of ribs is yours, for 40 grains")
    expect purses_told(told) == [[40, 44, 52, 60, 50]]
  })
}

test "with a purse of 60, I float lower and meet the usual ornaments" with scenarios {
  with_tool(() => {
    told = play_unkept("--seed 77 --purse 60", "pass\n".repeat(12))
    opening = told.cut_text("Your bid?").0
    expect lines_starting(opening, "Old Pillbox ")[0].contains("far above")
    expect lines_starting(opening, "Needle and Little Moon ")[0].contains("well above you")
    expect lines_starting(opening, "Ribbon ")[0].contains("level with you")
    expect ornaments_told(told).size == 12
    expect ornaments_told(told) == ornaments_told(play_unkept("--seed 77", "pass\n".repeat(12)))
  })
}

test "the purse that the seed deals changes only the closing line" with scenarios {
  (usual, grains) = each(("--seed 77", 49), ("--season --seed 7", 58))
  lines = season_lines("14 oil\nwatch\n9\nshells\nhelp\n" + "pass\n".repeat(10))
  with_tool(() => {
    expect play_unkept("{usual} --purse {grains}", lines) == play_unkept(usual, lines)
  })
}

test "without a seed, the closing line's options give the same game again" with scenarios {
  arguments = each("--purse 45", "--purse 45 --season")
  lines = each(season_lines("14 oil\n9\n" + "pass\n".repeat(10)), "14\nquit\n")
  with_tool(() => {
    first = run_command(arguments, input: lines)
    expect first.stdout.cut_text("Your bid?").0.ends_with("You have 45 grains. ")
    options = first.stdout.cut_text(" again, use ").1 else panic("there's a closing line")
    expect options.ends_with(" --purse 45\n")
    expect run_command(options.trim(), input: lines) == first
  })
}

test "a season's chart and standings treat a chosen purse as dealt" with scenarios {
  with_tool(() => {
    told = play_unkept("--season --seed 7 --purse 60", season_lines("pass\n".repeat(12)))
    expect purses_told(told)[0] == [60, 54, 48, 40, 44]
    expect squeezed(lines_starting(told, "You   ")[4]) == "You 60 +0 51 +0 53 +0 44 +0 41 +0 0 0"
  })
}

test "with any purse, a season is dealt fairly and has its usual ornaments" with scenarios {
  lines = season_lines("pass\n".repeat(12))
  with_tool(() => {
    usual = ornaments_told(play_unkept(season_7, lines))
    for grains in 40..=60 {
      told = play_unkept("--season --seed 7 --purse {grains}", lines)
      expect purses_told(told)[0][0] == grains and ornaments_told(told) == usual
      expect_fair(purses_told(told))
    }
  })
}

// How the options are read. The tests in src/end_to_end go on to play the game.
import server/scenarios { read_file, run_command }
import ./test_helpers/running { expect_refusal, with_tool }

test "a wrong option exits with 2" with scenarios {
  with_tool(() => {
    expect run_command("--seed deep").exit_code == 2
    expect run_command("--help").stdout.contains("usage")
  })
}

test "any other purse is told what's allowed, and nothing is played or written" with scenarios {
  purse = each("39", "61", "44.5", "forty", "0", "-45", "-x", "99999999999999999999", "")
  others = each("", "--season --keep dive")
  with_tool(() => {
    expect_refusal("{others} --purse {purse}", "--purse has to be a whole number from 40 to 60")
    expect read_file("dive") is none
  })
}

test "a wrong seed isn't blamed on the purse" with scenarios {
  with_tool(() => {
    run = run_command("--purse 45 --seed deep")
    expect run.exit_code == 2 and run.stderr.contains("--seed has to be an integer")
    expect run.stdout == "" and not run.stderr.contains("--purse")
  })
}

test "a purse can be joined to its option by =" with scenarios {
  with_tool(() => {
    expect run_command("--seed 7 --purse=45") == run_command("--seed 7 --purse 45")
  })
}

test "the help lists --purse, and what's allowed" with scenarios {
  with_tool(() => {
    expect run_command("--help").stdout
      .contains("--purse N      open with this many grains (40 to 60)\n")
  })
}

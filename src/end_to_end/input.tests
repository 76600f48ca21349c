// How lines reach the game, and that only whole ones do.
import server/scenarios { becomes_true, read_file, remove_file, run_command, start_command }
import ../game { Game }
import ../purse { Move }
import ../scenes
import ../session { Session }
import ../test_helpers/running {
  expect_resumes_at, play_kept, play_unkept, resume, season_7, season_lines, with_tool,
}
import ../test_helpers/text { typed }

const unplayed = "Your last line was unfinished, so it wasn't played.\n"

test "every line goes to the game as it was typed, and every reply is printed" (
  seed: Int,
  moves: [Move; 12],
) with scenarios {
  lines =
    moves.flat_map(move => [Text("1o"), "", typed(move), "watch"]) + List.filled(12, Text("pass"))
  var session = Session.single(Game(seed)), expected = scenes.opening(session.game())
  for line in lines {
    if not session.is_over() { expected += "\n" + session.respond(line).text }
  }

  with_tool(() => {
    expect run_command("--seed {seed}", input: lines.join("\n") + "\n").stdout
      == "{expected}\n\nTo fall this way again, use --seed {seed}\n"
  })
}

test "each line is answered as it arrives" with scenarios {
  with_tool(() => {
    process = start_command("--seed 7")
    expect becomes_true(1s, () => process.stdout().contains("Your bid?"))
    process.type_text("pass\r\n")
    expect becomes_true(1s, () => process.stdout().contains("(2 of 12)"))
    process.type_text("quit\n")
    expect process.wait_for_exit(1s) == 0
  })
}

test "a line may come in pieces, and the first may have a byte-order mark" with scenarios {
  with_tool(() => {
    process = start_command("--seed 7")
    for byte in "\u{feff}pass\r\n41\n".bytes {
      process.type_bytes([byte])
      scenarios.wait(10ms)
    }

    process.close_input()
    expect process.wait_for_exit(1s) == 0
    expect process.stdout() == run_command("--seed 7", input: "pass\n41\n").stdout
  })
}

test "the end of the input stops the game quietly, and gives nothing away" with scenarios {
  with_tool(() => {
    run = run_command("--seed 7")
    expect run.exit_code == 0
    expect run.stdout.ends_with(
      "(You may add oil or speck.)\n\nTo fall this way again, use --seed 7\n"
    )
  })
}

test "a bid with no line end isn't played or saved" with scenarios {
  with_tool(() => {
    expect play_kept(season_7, "41").ends_with("speck.)\n\n{unplayed}")
    expect_resumes_at(1)
  })
}

test "a single fall plays a bid only once it has its LF or CR LF" with scenarios {
  line_end = each("\n", "\r\n")
  with_tool(() => {
    cut = play_unkept("--seed 7", "pass{line_end}41")
    expect cut.contains("(2 of 12)") and not cut.contains("(3 of 12)")
    expect cut.ends_with("You have 54 grains. Your bid? (You may add oil or speck.)\n\n{unplayed}")

    whole = play_unkept("--seed 7", "pass{line_end}41{line_end}")
    expect whole.contains("The rim of pores is yours") and whole.contains("You have 13 grains.")
    expect not whole.contains("unfinished")
  })
}

test "next with no line end doesn't begin another fall" with scenarios {
  with_tool(() => {
    told = play_kept(season_7, "pass\n".repeat(12) + "next")
    expect told.ends_with("ready to fall again.\n\n{unplayed}")
    expect resume(season_7, "").starts_with("Fall 1 of 5 has ended")
  })
}

test "quit with no line end is unfinished like any other line" with scenarios {
  with_tool(() => {
    told = play_unkept("--seed 7", "quit")
    expect told.ends_with("speck.)\n\n{unplayed}") and not told.contains("You let go")
  })
}

test "once the game is over, nothing is said of an unfinished line" with scenarios {
  fall = "pass\n".repeat(12)
  (options, lines): (Str, Text) = each(
    ("--seed 7", fall),
    (season_7, season_lines(fall)),
    ("--seed 7", Text("quit\n")),
    (season_7, Text("quit\n")),
  )
  with_tool(() => {
    expect play_unkept(options, lines + "41") == play_unkept(options, lines)
  })
}

type Entry = bid(Move) | next | watch | blank

fn Entry.line(self) -> Text {
  match self {
    :bid(move) => typed(move)
    :next => "next"
    :watch => "watch"
    :blank => ""
  }
}

// Plays a new kept season, or else a single fall.
fn play_afresh(is_kept: Bool, lines: Str) -> Text {
  remove_file("dive")
  if is_kept { play_kept(season_7, lines) } else { play_unkept("--seed 7", lines) }
}

// The passes leave a season two moves from its first seabed, and a single fall can't reach its own.
test "wherever the input is cut, just its whole lines are played and saved" (
  entries: [Entry; 4],
  has_cr: Bool,
  is_kept: Bool,
) with scenarios {
  set_time_limit(120s)
  passes = "pass\n".repeat(if is_kept { 10 } else { 0 })
  with_tool(() => {
    var whole = copy passes
    for line in entries.map(entry => entry.line() + if has_cr { "\r" } else { "" }) {
      (told, kept) = (play_afresh(is_kept, whole), read_file("dive"))
      for size in 1..=line.size {
        expect play_afresh(is_kept, whole + line[..size]) == "{told}\n{unplayed}"
        expect read_file("dive") == kept
      }

      whole += "{line}\n"
    }
  })
}

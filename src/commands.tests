import ./test_helpers/text { typed }

test "a bid and a trick can come in either order, in any case" {
  line = each("12 oil", "oil 12", "  Bid 12\tOIL ", "oil bid 012")
  expect parse(line) == :move(Move { bid: 12, trick: :oil })
}

test "a pass is a bid of nothing" {
  expect parse(each("pass", "0")) == :move(Move {})
  expect parse("speck pass") == :move(Move { trick: :speck })
}

test "every move can be typed" (move: Move) { expect parse(typed(move)) == :move(move) }

test "anything doubtful is a slip, and not a move" {
  line =
    each("", "bid", "-3", "+3", "1.5", "1 2", "12 oill", "12 oil speck", "pass 3", "twelve", "٣")
  expect parse(line) fails :not_understood
}

test "a stray mark or letter beside a bid is a slip" {
  expect parse(each("12,", "12.", "1o", "q1", "12oil", "12\u{a0}oil")) fails :not_understood
}

test "a trick alone isn't taken as a pass" { expect parse("oil") fails :trick_without_bid }

test "a huge bid is refused, however long" {
  expect parse(each("61", "99999999999999999999999")) fails :more_than_any_purse
}

test "the other commands" {
  expect parse("shells") == :shells and parse("watch") == :watch
  expect parse("standings") == :standings and parse(" Next ") == :next
  expect parse(each("help", "?")) == :help
  expect parse(each("quit", "Quit")) == :quit
}

// Every line that's made by hitting one wrong key, adding one or missing one.
fn mistypings(meant: Str) -> List<Text> {
  var lines = List<Text>()
  for at in 0..=meant.size {
    (before, after) = (meant[..at], meant[at..])
    skipped = meant[min(at + 1, meant.size)..]
    lines.push("{before}{skipped}")
    for key in u8(' ')..=u8('~') {
      lines.push("{before}{Char(key)}{after}")
      lines.push("{before}{Char(key)}{skipped}")
    }
  }

  lines
}

test "no slip of one key quits a game that the player meant to go on with" {
  var meant: List<Text> = ["", "shells", "watch", "help", "?", "standings", "next"]
  for bid in ["1", "17", "bid 1", "pass"] { meant += [Text(bid), "{bid} oil", "speck {bid}"] }
  for line in meant.flat_map(line => mistypings(line)) {
    expect (parse(line) catch _ { Command.help }) != :quit
  }
}

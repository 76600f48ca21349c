// Reads a line that the player typed.
import ./purse { Grains, Move, Trick }

pub type Command = move(Move) | shells | watch | help | quit

pub type Slip = not_understood | trick_without_bid | more_than_any_purse

// A move is a bid or "pass", with at most one trick before or after it. Fails with a Slip.
pub fn parse(line: Str) -> Command {
  words = line.lower_ascii().words().map(word => Text(word))
  match words {
    ["shells"] => :shells
    ["watch"] => :watch
    ["help" | "?"] => :help
    ["quit" | "q"] => :quit
    else => :move(parse_move(words))
  }
}

fn parse_move(words: [Text]) -> Move {
  tricks = words.filter_map(word => Trick.from_name(word))
  rest = words.filter(word => Trick.from_name(word) is none)
  if tricks.size > 1 { fail Slip.not_understood }
  bid = match rest {
    ["pass"] => 0
    [digits] | ["bid", digits] => parse_grains(digits)
    // Someone who types just "oil" may expect to be asked for a bid, so it isn't taken as a pass.
    [] if tricks.size == 1 => fail Slip.trick_without_bid
    else => fail Slip.not_understood
  }

  Move { bid, trick: tricks.first() }
}

fn parse_grains(digits: Str) -> Grains {
  if not digits.bytes.all(byte => byte.is_digit()) { fail Slip.not_understood }
  number = digits.to_int() else fail Slip.more_than_any_purse
  Grains.of(number) else fail Slip.more_than_any_purse
}

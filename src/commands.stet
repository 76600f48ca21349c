// Reads a line that the player typed.
import ./purse { Grains, Move, Trick }

pub type Command = move(Move) | shells | watch | help | quit | standings | next

pub type Slip = not_understood | trick_without_bid | more_than_any_purse

// A move is a bid or "pass", with at most one trick before or after it. Fails with a Slip.
pub fn parse(line: Str) -> Command {
  // A line is read as a move exactly when it spells that move, and only the whole word quits.
  claim every move: Move {
    (succeeds and result == :move(move)) == spells(words_of(line), move)
  }

  claim (succeeds and result == :quit) == (words_of(line) is ["quit"])
  claim (succeeds and result == :next) == (words_of(line) is ["next"])

  words = words_of(line)
  match words {
    ["shells"] => :shells
    ["watch"] => :watch
    ["help" | "?"] => :help
    ["quit"] => :quit
    ["standings"] => :standings
    ["next"] => :next
    else => :move(parse_move(words))
  }
}

fn words_of(line: Str) -> List<Text> { line.lower_ascii().words().map(word => Text(word)) }

spec fn spells(words: [Text], move: Move) -> Bool {
  words.count(word => word == "oil") == (if move.trick == :oil { 1 } else { 0 })
    and words.count(word => word == "speck") == (if move.trick == :speck { 1 } else { 0 })
    and match words.filter(word => word != "oil" and word != "speck") {
      ["pass"] => move.bid == 0
      [digits] | ["bid", digits] => spells_number(digits, move.bid)
      else => false
    }
}

spec fn spells_number(digits: Str, number: Int) -> Bool {
  parsed_int(digits) == number and every byte in digits.bytes { '0' <= byte <= '9' }
}

fn parse_move(words: [Text]) -> Move {
  claim every move: Move { (succeeds and result == move) == spells(words, move) }

  tricks = words.filter_map(word => Trick.from_name(word))
  rest = words.filter(word => Trick.from_name(word) is none)
  if tricks.size > 1 { fail Slip.not_understood }
  bid = match rest {
    ["pass"] => 0
    [digits] | ["bid", digits] => parse_grains(digits)
    // Someone who types just "oil" may expect to be asked for a bid, so it isn't taken as a pass.
    [] if tricks.size == 1 => fail Slip.trick_without_bid
    else => fail Slip.not_understood
  }

  Move { bid, trick: tricks.first() }
}

fn parse_grains(digits: Str) -> Grains {
  claim every bid: Grains { (succeeds and result == bid) == spells_number(digits, bid) }

  if not digits.bytes.all(byte => byte.is_digit()) { fail Slip.not_understood }
  number = digits.to_int() else fail Slip.more_than_any_purse
  Grains.of(number) else fail Slip.more_than_any_purse
}

// The conversation with the player: a line comes in, and text goes out.
import ./bands { Fall }
import ./charts
import ./commands { Command, Slip }
import ./epilogue
import ./game { Game }
import ./purse { Move, Refusal }
import ./story
import ./view { View }
import ./wording { wrapped }

pub const introduction = "THE WEIGHT OF GLASS\n\n"
  + "You are a diatom, and you have begun to sink. Four others are going the same way: Old "
  + "Pillbox, who has done everything before; Needle, who cannot bear being last; shy Ribbon; "
  + "and Little Moon, who watches. Each of you carries a secret store of 40 to 60 grains of "
  + "glass.\n\n"
  + "At each of twelve depths an ornament is offered, and you all make a sealed bid. Gather a "
  + "matching set, alike in shape (rims, say) or in stuff (pores, say). Glass is weight, so the "
  + "rich sink below you and the poor float above, unless they are bluffing.\n\n"
  + "Early ornaments usually fetch 8 to 17 grains, and the rich bid more. Type a bid such as 14, "
  + "or pass. Type 14 oil to seem poorer afterward, or 14 speck to seem richer. Type watch to "
  + "recall who floated where, and help for the rest."

pub const help = """
  17        bid 17 grains
  pass      bid nothing
  17 oil    bid (or pass), and hold a drop of oil to seem poor
  17 speck  bid (or pass), and cling to a speck to seem rich
  shells    see what everyone has won
  watch     recall where everyone floated at each depth
  quit      stop here

  The highest bid wins, and only the winner pays. A tie goes to whoever is lower
  in the water. Ornaments weigh nothing, so a winner rises by the price.

  "Just" above or below means 1 to 5 grains, "well" 6 to 15, and "far" more.
  A trick shifts you by 12 grains after this auction, by 6 after the next, and
  then is gone. Only then can you take another. Your rivals read the water as
  you do, so bluff one depth before the ornament that you want.

  The largest set that shares a shape (rim, spiral, star, fan) or a stuff
  (spines, pores, ribs, beads) wins. Ties go to more ornaments, then more glass.
  Twelve of the sixteen ornaments are offered, and none of them twice.
  """

pub data Reply { text: Text, is_finished: Bool = false }

pub const letting_go = "You let go, and the water carries you on."

pub fn opening(game: Game) -> Text {
  positions = story.positions(game.your_view().opening, none, 0)
  "{wrapped(introduction)}\n\n{positions}\n\n{next_scene(game)}"
}

pub fn respond(edit game: Game, line: Str) -> Reply {
  require game.offer() is not none

  spec before = (old game).your_view()

  // A move that the rules allow is played once, as it was typed. No other line changes the game.
  claim if commands.parse(line) returns :move(move) and before.purse.refusal(move) is none {
    game.follows(old game, move)
  } else {
    identical(game, old game)
  }

  // The player loses glass only by winning, and then just what was typed.
  claim game.your_view().purse.grains == before.purse.grains
    or (commands.parse(line) returns :move(move)
      and game.your_view().purse.grains == before.purse.grains - move.bid
      and game.your_view().sales.last()?.winner == :you)

  // Only quitting or the seabed ends the conversation.
  claim result.is_finished == (commands.parse(line) returns :quit or game.offer() is none)

  seen = game.your_view()
  command = commands.parse(line) catch slip { return ask_again(seen, slip_message(slip)) }
  match command {
    :move(move) => play(edit game, move)
    :shells => ask_again(seen, "\n{charts.shells(seen)}\n")
    :watch => ask_again(seen, "\n{charts.sightings(seen)}\n")
    :help => ask_again(seen, "\n{help}\n")
    :quit => Reply { text: letting_go, is_finished: true }
    // A single fall has no use for a season's words.
    :standings | :next => ask_again(seen, slip_message(:not_understood))
  }
}

fn play(edit game: Game, move: Move) -> Reply {
  require game.offer() is not none

  before = game.your_view()
  game.play(move) catch refusal { return ask_again(before, refusal_message(refusal)) }
  Reply { text: after_auction(before, game), is_finished: game.offer() is none }
}

pub fn after_auction(before: View, game: Game, slide: Fall = 0) -> Text {
  require not game.your_view().sales.is_empty()

  "\n{story.aftermath(before, game.your_view())}\n\n{next_scene(game, slide)}"
}

// The next offer, or else the seabed and this slide under the microscope.
pub fn next_scene(game: Game, slide: Fall = 0) -> Text {
  view = game.your_view()
  if game.offer() is some(offer) {
    return "{story.offering(view, offer)}\n\n{story.prompt(view.purse)}"
  }

  ending = game.ending() else panic("the game ends when nothing is offered")
  "{charts.confessions(ending)}\n\n{epilogue.under_the_microscope(ending.shells, slide)}"
}

fn ask_again(seen: View, message: Str) -> Reply {
  Reply { text: "{message}\n{story.prompt(seen.purse)}" }
}

pub table slip_message(slip: Slip) -> Str {
  :not_understood      => "The water doesn't understand. Try 17, 17 oil, 17 speck, pass or help."
  :trick_without_bid   => "A trick goes with a bid, as in 17 oil or pass speck."
  :more_than_any_purse => refusal_message(:too_little_glass)
}

pub table refusal_message(refusal: Refusal) -> Str {
  :too_little_glass   => "You don't have that much glass."
  :trick_not_worn_off => "Your last trick hasn't worn off yet."
}

// Whether the player knows the same about two games that aren't over.
pub spec fn seem_the_same(a: Game, b: Game) -> Bool {
  a.offer() is not none and a.offer() == b.offer() and a.your_view() == b.your_view()
}

pub proof fn opening_tells_no_secret(a: Game, b: Game) {
  require seem_the_same(a, b)

  claim opening(a) == opening(b)
}

// Until the seabed, a reply depends only on the line and on what the player knows before and after
// it. Nothing calls this. It's a function because a claim can't call `respond`.
pub fn reply_tells_no_secret(edit a: Game, edit b: Game, line: Str) -> ProofOnly<Bool> {
  require a.offer() is not none and b.offer() is not none
  proved require seem_the_same(a, b)
  claim result

  reply_a = respond(edit a, line)
  reply_b = respond(edit b, line)
  proof_only(reply_a == reply_b or not seem_the_same(a, b))
}

// The conversation with the player: a line comes in, and text goes out.
import ./charts
import ./commands { Command, Slip }
import ./scenes
import ./game { Game }
import ./purse { Move, Refusal }
import ./story
import ./view { View }

pub data Reply { text: Text, is_finished: Bool = false }

pub const letting_go = "You let go, and the water carries you on."

pub fn respond(edit game: Game, line: Str) -> Reply {
  require game.offer() is not none

  spec before = (old game).your_view()

  // A move that the rules allow is played once, as it was typed. No other line changes the game.
  claim if commands.parse(line) returns :move(move) and before.purse.refusal(move) is none {
    game.follows(old game, move)
  } else {
    identical(game, old game)
  }

  // The player loses glass only by winning, and then just what was typed.
  claim game.your_view().purse.grains == before.purse.grains
    or (commands.parse(line) returns :move(move)
      and game.your_view().purse.grains == before.purse.grains - move.bid
      and game.your_view().sales.last()?.winner == :you)

  // Only quitting or the seabed ends the conversation.
  claim result.is_finished == (commands.parse(line) returns :quit or game.offer() is none)

  seen = game.your_view()
  command = commands.parse(line) catch slip { return ask_again(seen, slip_message(slip)) }
  match command {
    :move(move) => play(edit game, move)
    :shells => ask_again(seen, "\n{charts.shells(seen)}\n")
    :watch => ask_again(seen, "\n{charts.sightings(seen)}\n")
    :help => ask_again(seen, "\n{scenes.help}\n")
    :quit => Reply { text: letting_go, is_finished: true }
    // A single fall has no use for a season's words.
    :standings | :next => ask_again(seen, slip_message(:not_understood))
  }
}

fn play(edit game: Game, move: Move) -> Reply {
  require game.offer() is not none

  before = game.your_view()
  game.play(move) catch refusal { return ask_again(before, refusal_message(refusal)) }
  is_finished = game.offer() is none
  scene = if is_finished { scenes.last_scene(game, slide: 0) } else { scenes.next_offer(game) }
  Reply { text: "\n{story.aftermath(before, game.your_view())}\n\n{scene}", is_finished }
}

fn ask_again(seen: View, message: Str) -> Reply {
  Reply { text: "{message}\n{story.prompt(seen.purse)}" }
}

pub table slip_message(slip: Slip) -> Str {
  :not_understood      => "The water doesn't understand. Try 17, 17 oil, 17 speck, pass or help."
  :trick_without_bid   => "A trick goes with a bid, as in 17 oil or pass speck."
  :more_than_any_purse => refusal_message(:too_little_glass)
}

pub table refusal_message(refusal: Refusal) -> Str {
  :too_little_glass   => "You don't have that much glass."
  :trick_not_worn_off => "Your last trick hasn't worn off yet."
}

// Whether the player knows the same about two games that aren't over.
pub spec fn seem_the_same(a: Game, b: Game) -> Bool {
  a.offer() is not none and a.offer() == b.offer() and a.your_view() == b.your_view()
}

pub proof fn opening_tells_no_secret(a: Game, b: Game) {
  require seem_the_same(a, b)

  claim scenes.opening(a) == scenes.opening(b)
}

// Until the seabed, a reply depends only on the line and on what the player knows before and after
// it. Nothing calls this. It's a function because a claim can't call `respond`.
pub fn reply_tells_no_secret(edit a: Game, edit b: Game, line: Str) -> ProofOnly<Bool> {
  require a.offer() is not none and b.offer() is not none
  proved require seem_the_same(a, b)
  claim result

  reply_a = respond(edit a, line)
  reply_b = respond(edit b, line)
  proof_only(reply_a == reply_b or not seem_the_same(a, b))
}

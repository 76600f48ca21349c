// A whole game, in which the player's move meets those of the four rivals.
import random
import ./descent { Descent, Ending, Turn }
import ./diatoms { Diatom, Each }
import ./purse { Move, Purse }
import ./rivals { Whim }
import ./view { Offer, View }

pub type Game { descent: Descent, whims: List<Each<Whim>> }
  claim @whims.size == view.depth_count

  // The rivals have kept their habits at every depth, whatever the seed and the player's moves.
  claim every at, turn in @descent.history() {
    pillbox_keeps_habit(turn.moves.pillbox, took_oil(@descent.history()[..at]))
      and needle_keeps_habit(turn.moves.needle, @descent.purses_at(at))
      and turn.moves.ribbon.trick is none
  }

  // Old Pillbox never takes oil without keeping the glass for a big bid.
  claim if took_oil(@descent.history()) {
    @descent.purses_at(@descent.depth()).pillbox.grains >= 18
  }

// Whether Old Pillbox took oil at the last of these turns.
spec fn took_oil(turns: [Turn]) -> Bool {
  turns.size > 0 and turns[turns.size - 1].moves.pillbox.trick == :oil
}

spec fn pillbox_keeps_habit(move: Move, after_oil: Bool) -> Bool {
  if after_oil { move.bid >= 18 } else { move.bid <= 16 }
}

// Needle is last if nobody weighs less than she does.
spec fn needle_keeps_habit(move: Move, purses: Each<Purse>) -> Bool {
  if every other: Diatom { purses.of(other).weight() >= purses.needle.weight() } {
    move.bid == 0 and (move.trick == :speck) == (purses.needle.guise == :plain)
  } else {
    move.trick is none
  }
}

// All chance is settled here, so the same seed and the same moves give the same game.
pub fn Game.new(seed: Int) -> Game {
  var rng = random.new(seed)
  dealt = Descent.deal(edit rng)
  whims = List.filled_by(view.depth_count, _ => Each.by(_ => Whim(rng.below(4))))
  Game { descent: dealt, whims }
}

pub fn Game.offer(self) -> Offer? { @descent.offer() }

pub fn Game.your_view(self) -> View { @descent.view(:you) }

pub fn Game.ending(self) -> Ending? { @descent.ending() }

// Whether this is `before` after exactly one more auction, in which the player made this move.
// Bids are sealed: each rival's move was settled before the player's was known. The whims stay as
// they were dealt, so nothing can reach a rival through a later one.
pub spec fn Game.follows(self, before: Game, yours: Move) -> Bool {
  @whims == before.whims and before.offer() is not none and @descent.follows(before.descent, Each {
    you: yours,
    pillbox: before.rival_move(:pillbox),
    needle: before.rival_move(:needle),
    ribbon: before.rival_move(:ribbon),
    moon: before.rival_move(:moon),
  })
}

// Fails with a Refusal if the player can't make this move.
pub fn Game.play(edit self, yours: Move) {
  require @offer() is not none

  // Only a move against the rules is refused, and then nothing changes.
  claim fails == ((old self).your_view().purse.refusal(yours) is not none)
  claim if fails { identical(self, old self) }

  claim if succeeds { @follows(old self, yours) }

  if @your_view().purse.refusal(yours) is some(refusal) { fail refusal }
  @descent.play(Each.by(who => if who == :you { yours } else { @rival_move(who) }))
}

fn Game.rival_move(self, who: Diatom) -> Move {
  require who != :you and @offer() is not none
  claim never panics
  claim terminates

  seen = @descent.view(who)
  offer = @offer() else panic("nothing is offered on the seabed")
  rivals.choose(seen, offer, @whims[seen.sales.size].of(who))
}

spec fn Game.whim(self, who: Diatom) -> Whim? { @whims.get(@descent.depth())?.of(who) }

// A rival with the same whim makes the same move in any two games that look alike to it.
pub proof fn rivals_know_only_what_they_saw(a: Game, b: Game, who: Diatom) {
  require who != :you and a.offer() is not none
  require a.descent.looks_like(b.descent, who)
  require a.whim(who) == b.whim(who)

  claim a.rival_move(who) == b.rival_move(who)

  descent.secrets_are_kept(a.descent, b.descent, who)
}

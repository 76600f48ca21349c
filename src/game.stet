// A whole game, in which the player's move meets those of the four rivals.
import random
import ./descent { Descent, Ending, OpeningGrains, Turn, purses_after }
import ./diatoms { Diatom, Each }
import ./purse { Grains, Move, Purse }
import ./rivals { Whim }
import ./view { Offer, View }

pub type Game { descent: Descent, whims: List<Each<Whim>> }
  claim @whims.size == view.depth_count

  // The rivals have kept their habits at every depth, whatever the seed and the player's moves.
  claim every at, turn in @descent.history() {
    before = purses_after(@descent.opening_purses(), @descent.history()[..at])
    pillbox_keeps_habit(turn.moves.pillbox, is_after_oil(@descent.history(), at))
      and needle_keeps_habit(turn.moves.needle, before)
      and turn.moves.ribbon.trick is none
  }

  // Old Pillbox never takes oil without keeping the glass for a big bid.
  claim if is_after_oil(@descent.history(), @descent.depth()) {
    @descent.last_turn().purses.pillbox.grains >= 18
  }

// Whether Old Pillbox took oil at the depth before this one.
spec fn is_after_oil(turns: [Turn], depth: Int) -> Bool {
  0 < depth <= turns.size and turns[depth - 1].moves.pillbox.trick == :oil
}

spec fn pillbox_keeps_habit(move: Move, after_oil: Bool) -> Bool {
  if after_oil { move.bid >= 18 } else { move.bid <= 16 }
}

// Needle is last if nobody weighs less than she does.
spec fn needle_keeps_habit(move: Move, purses: Each<Purse>) -> Bool {
  if every other: Diatom { purses.of(other).weight() >= purses.needle.weight() } {
    move.bid == 0 and (move.trick == :speck) == (purses.needle.guise == :plain)
  } else {
    move.trick is none
  }
}

// All chance is settled here, so the same seed, purse and moves give the same game.
pub fn Game.new(seed: Int, chosen_purse: OpeningGrains? = none) -> Game {
  claim if chosen_purse is some(grains) {
    result.opening_grains().you == grains and result.your_view().purse.grains == grains
  }

  var rng = random.new(seed)
  with_whims(Descent.deal(edit rng, chosen_purse), edit rng)
}

// A fall of a season, whose purses were dealt along with those of the other falls.
pub fn Game.starting_with(purses: Each<Grains>, edit rng: random.Rng) -> Game {
  require Diatom.all.all(who => purses.of(who) >= descent.fewest_opening_grains)
  claim result.opening_grains() == purses and result.is_untouched()

  with_whims(Descent.starting_with(purses, edit rng), edit rng)
}

fn with_whims(take dealt: Descent, edit rng: random.Rng) -> Game {
  proved require dealt.depth() == 0

  whims = List.filled_by(view.depth_count, _ => Each.by(_ => Whim(rng.below(2))))
  Game { descent: dealt, whims }
}

pub spec fn Game.opening_grains(self) -> Each<Grains> { @descent.opening_grains() }

// Whether the first auction is still to come.
pub spec fn Game.is_untouched(self) -> Bool { @descent.depth() == 0 }

pub fn Game.offer(self) -> Offer? { @descent.offer() }

pub fn Game.your_view(self) -> View { @descent.view(:you) }

// The purse in your view, without the cost of recalling every sighting.
pub fn Game.your_purse(self) -> Purse {
  claim result == @your_view().purse

  @descent.purse_of(:you)
}

pub fn Game.ending(self) -> Ending? { @descent.ending() }

// Whether this is `before` after exactly one more auction, in which the player made this move.
// Bids are sealed: each rival's move was settled before the player's was known. The whims stay as
// they were dealt, so nothing can reach a rival through a later one.
pub spec fn Game.follows(self, before: Game, yours: Move) -> Bool {
  @whims == before.whims and before.offer() is not none and @descent.follows(before.descent, Each {
    you: yours,
    pillbox: before.rival_move(:pillbox),
    needle: before.rival_move(:needle),
    ribbon: before.rival_move(:ribbon),
    moon: before.rival_move(:moon),
  })
}

// Fails with a Refusal if the player can't make this move.
pub fn Game.play(edit self, yours: Move) {
  require @offer() is not none

  // Only a move against the rules is refused, and then nothing changes.
  claim fails == ((old self).your_view().purse.refusal(yours) is not none)
  claim if fails refusal { (old self).your_view().purse.refusal(yours) == refusal }
  claim if fails { identical(self, old self) }

  claim if succeeds { @follows(old self, yours) }

  if @your_view().purse.refusal(yours) is some(refusal) { fail refusal }
  moves = Each.by(who => if who == :you { yours } else { @rival_move(who) })

  // The habits hold for these moves, by what really happened and not just by what the rivals saw.
  prove pillbox_keeps_habit(moves.pillbox, is_after_oil(@descent.history(), @descent.depth()))
  prove needle_keeps_habit(
    moves.needle,
    purses_after(@descent.opening_purses(), @descent.history()),
  )

  @descent.play(moves)
}

fn Game.rival_move(self, who: Diatom) -> Move {
  require who != :you and @offer() is not none
  claim never panics
  claim terminates

  seen = @descent.view(who)
  offer = @offer() else panic("nothing is offered on the seabed")
  rivals.choose(seen, offer, @whims[seen.sales.size].of(who))
}

spec fn Game.whim(self, who: Diatom) -> Whim? { @whims.get(@descent.depth())?.of(who) }

// The habits are claimed of `choose`. This carries them into every game: a rival is shown its own
// view and the real offer, and what it chooses isn't changed afterward.
pub proof fn rivals_play_what_they_choose(game: Game, who: Diatom, offer: Offer, whim: Whim) {
  require who != :you and game.offer() == offer and game.whim(who) == whim

  claim game.rival_move(who) == rivals.choose(game.descent.view(who), offer, whim)
}

pub spec fn Game.looks_like(self, other: Game, who: Diatom) -> Bool {
  @descent.looks_like(other.descent, who)
}

// The player is shown no more of the rivals than they are of the player.
pub proof fn you_know_only_what_you_saw(a: Game, b: Game) {
  require a.looks_like(b, :you)

  claim a.your_view() == b.your_view() and a.offer() == b.offer()

  descent.secrets_are_kept(a.descent, b.descent, :you)
}

// A rival with the same whim makes the same move in any two games that look alike to it.
pub proof fn rivals_know_only_what_they_saw(a: Game, b: Game, who: Diatom) {
  require who != :you and a.offer() is not none
  require a.looks_like(b, who)
  require a.whim(who) == b.whim(who)

  claim a.rival_move(who) == b.rival_move(who)

  descent.secrets_are_kept(a.descent, b.descent, who)
}

// The true state of a game. Its fields are private, and each diatom gets only a View of it.
part laws

import random
import ./auction { Current, current_count }
import ./diatoms { Diatom, Each }
import ./judging { Shell }
import ./ornaments { Ornament }
import ./purse { Grains, Move, Purse, bearing, most_grains }
import ./view { Offer, Sale, Sighting, View, depth_count }

pub const fewest_opening_grains = 40

pub type OpeningGrains = Int where fewest_opening_grains <= it <= most_grains

// What waits at one depth, and the current that would settle a dead heat there.
type Lot { ornament: Ornament, current: Current }

// What really happened at one depth, and the purses that it left.
pub data Turn { ornament: Ornament, moves: Each<Move>, winner: Diatom?, purses: Each<Purse> }

pub type Descent { opening: Each<Purse>, lots: List<Lot>, turns: List<Turn> = [] }
  claim @lots.size == depth_count and @turns.size <= depth_count

  // No ornament is offered twice.
  claim every later in 0..@lots.size {
    every at in 0..later { @lots[at].ornament != @lots[later].ornament }
  }

  // Everyone starts with 40 to 60 grains, and is first seen at their true weight.
  claim every who: Diatom {
    40 <= @opening.of(who).grains <= 60 and @opening.of(who).guise == :plain
  }

  // Every turn kept the rules, starting from the purses that the one before it left.
  claim every at, turn in @turns {
    turn.ornament == @lots[at].ornament and keeps_rules(turn, purses_after(@opening, @turns[..at]))
  }

// This isn't a method, since Descent's own claim uses it and can't pass itself to a call.
pub spec fn purses_after(opening: Each<Purse>, turns: [Turn]) -> Each<Purse> {
  if turns.size == 0 { opening } else { turns[turns.size - 1].purses }
}

spec fn keeps_rules(turn: Turn, before: Each<Purse>) -> Bool {
  price = if turn.winner is some(won) { turn.moves.of(won).bid } else { 0 }
  every who: Diatom {
    before.of(who).refusal(turn.moves.of(who)) is none
      and turn.moves.of(who).bid <= price
      and turn.purses.of(who) == before.of(who).after(turn.moves.of(who), turn.winner == who)
  }
}

// The player's purse is drawn even if one was chosen, so that every later draw is the usual one.
pub fn Descent.deal(edit rng: random.Rng, chosen_purse: OpeningGrains? = none) -> Descent {
  var purses = Each.by(_ => Grains(rng.between(fewest_opening_grains, most_grains)))
  if chosen_purse is some(grains) { purses.you = grains }
  Descent.starting_with(purses, edit rng)
}

// Deals the ornaments and the currents, for purses that are settled already.
pub fn Descent.starting_with(purses: Each<Grains>, edit rng: random.Rng) -> Descent {
  require Diatom.all.all(who => purses.of(who) >= fewest_opening_grains)
  claim result.opening_grains() == purses and result.depth() == 0

  opening = Each.by(who => Purse { grains: purses.of(who) })
  var lots = List<Lot>()
  drawn = rng.sample(ornaments.catalog(), depth_count)
  for at, ornament in drawn {
    invariant lots.size == at and every done in 0..at { lots[done].ornament == drawn[done] }

    lots.push(Lot { ornament, current: rng.below(current_count) })
  }

  Descent { opening, lots }
}

// What really happened so far. Only claims can read these.
pub spec fn Descent.history(self) -> [Turn] { @turns }

pub spec fn Descent.opening_purses(self) -> Each<Purse> { @opening }

pub spec fn Descent.opening_grains(self) -> Each<Grains> { Each.by(who => @opening.of(who).grains) }

// How many auctions have been held.
pub spec fn Descent.depth(self) -> Int { @turns.size }

spec fn Descent.ornament_at(self, depth: Int) -> Ornament? {
  if 0 <= depth < @lots.size { @lots[depth].ornament } else { none }
}

// Returns none once the seabed is reached.
pub fn Descent.offer(self) -> Offer? {
  claim result?.ornament == @ornament_at(@depth())
  claim if result is some(offer) { offer.next == @ornament_at(@depth() + 1) }

  lot = try @lots.get(@turns.size)
  Offer { ornament: lot.ornament, next: @lots.get(@turns.size + 1)?.ornament }
}

fn Descent.purses(self) -> Each<Purse> { @turns.last()?.purses else @opening }

pub fn Descent.purse_of(self, who: Diatom) -> Purse { @purses().of(who) }

pub spec fn Descent.last_turn(self) -> Turn {
  require @turns.size > 0

  @turns[@turns.size - 1]
}

// Whether this is `before` with one more turn, in which these moves were made.
pub spec fn Descent.follows(self, before: Descent, moves: Each<Move>) -> Bool {
  @opening == before.opening
    and @lots == before.lots
    and @turns.size > 0
    and @turns == before.turns + [@last_turn()]
    and @last_turn().moves == moves
}

// Holds the auction at this depth, and lets everyone sink.
pub fn Descent.play(edit self, moves: Each<Move>) {
  require @offer() is not none
  proved require every who: Diatom { @purses().of(who).refusal(moves.of(who)) is none }

  spec before = (old self).purses()

  // The past isn't rewritten, and what's recorded is what was offered and what was done.
  claim @follows(old self, moves)
  claim (old self).offer()?.ornament == @last_turn().ornament

  // Nobody outbid the winner, and an ornament goes unsold only if everyone passed.
  claim every who: Diatom {
    moves.of(who).bid <= if @last_turn().winner is some(won) { moves.of(won).bid } else { 0 }
  }

  // A pass never wins. A tie goes by the weights last seen, and a dead heat by the current alone.
  claim if @last_turn().winner is some(won) {
    moves.of(won).bid > 0 and every who: Diatom {
      if moves.of(who).bid == moves.of(won).bid {
        before.of(who).weight() <= before.of(won).weight()
      }
    }
  }

  claim @last_turn().winner == auction.winner(
    Each.by(who => moves.of(who).bid),
    Each.by(who => before.of(who).weight()),
    @lots[old @turns.size].current,
  )

  // The winner pays exactly the bid, and nobody else gains or loses a grain.
  claim every who: Diatom {
    @purses().of(who).grains
      == before.of(who).grains - (if @last_turn().winner == who { moves.of(who).bid } else { 0 })
  }

  // Each diatom's tricks are its own, and run their course.
  claim every who: Diatom {
    @purses().of(who) == before.of(who).after(moves.of(who), @last_turn().winner == who)
  }

  lot = @lots[@turns.size]
  held = @purses()
  bids = Each.by(who => moves.of(who).bid)
  winner = auction.winner(bids, Each.by(who => held.of(who).weight()), lot.current)
  purses = Each.by(who => held.of(who).after(moves.of(who), winner == who))
  @turns.push(Turn { ornament: lot.ornament, moves, winner, purses })
}

pub fn Descent.view(self, who: Diatom) -> View {
  claim result.who == who and result.purse == @purses().of(who)

  // Where everyone floats, now and in every sighting that's remembered, follows from their weights
  // alone. The sales are remembered as they happened.
  claim shows(result.latest(), @purses(), who)
  claim shows(result.opening, @opening, who)
  claim result.sales.size == @turns.size and every at, turn in @turns {
    result.sales[at].ornament == turn.ornament
      and result.sales[at].winner == turn.winner
      and shows(result.sales[at].sighting, turn.purses, who)
  }

  View {
    who,
    purse: @purses().of(who),
    opening: sighting(@opening, who),
    sales: @turns.map(turn => {
      Sale { ornament: turn.ornament, winner: turn.winner, sighting: sighting(turn.purses, who) }
    }),
  }
}

// Whether this is what `who` sees when everyone has these purses.
spec fn shows(seen: Sighting, purses: Each<Purse>, who: Diatom) -> Bool {
  seen.own_weight == purses.of(who).weight() and every other: Diatom {
    seen.bearings.of(other) == bearing(purses.of(who).weight(), purses.of(other).weight())
  }
}

fn sighting(purses: Each<Purse>, who: Diatom) -> Sighting {
  own_weight = purses.of(who).weight()
  Sighting {
    own_weight,
    bearings: Each.by(other => bearing(own_weight, purses.of(other).weight())),
  }
}

spec fn float_alike(a: Each<Purse>, b: Each<Purse>, who: Diatom) -> Bool {
  a.of(who) == b.of(who) and every other: Diatom {
    bearing(a.of(who).weight(), a.of(other).weight())
      == bearing(b.of(who).weight(), b.of(other).weight())
  }
}

// Whether two games had the same winners, and everyone floated in the same places as seen by `who`,
// with the same ornaments in sight. The others' purses, tricks and bids may differ, and so may the
// current and the ornaments farther down.
pub spec fn Descent.looks_like(self, other: Descent, who: Diatom) -> Bool {
  float_alike(@opening, other.opening, who)
    and @turns.size == other.turns.size
    and @ornament_at(@turns.size) == other.ornament_at(@turns.size)
    and @ornament_at(@turns.size + 1) == other.ornament_at(@turns.size + 1)
    and every at in 0..@turns.size {
      @turns[at].ornament == other.turns[at].ornament
        and @turns[at].winner == other.turns[at].winner
        and float_alike(@turns[at].purses, other.turns[at].purses, who)
    }
}

pub proof fn secrets_are_kept(a: Descent, b: Descent, who: Diatom) {
  require a.looks_like(b, who)

  claim a.view(who) == b.view(who) and a.offer() == b.offer()
}

// The whole truth about a finished game.
pub data Ending { opening: Each<Purse>, turns: List<Turn>, shells: Each<Shell> }

spec fn winnings(turns: [Turn], who: Diatom) -> [Ornament] {
  turns.filter(turn => turn.winner == who).map(turn => turn.ornament)
}

pub fn Descent.ending(self) -> Ending? {
  // The secrets come out only when there's nothing left to bid for.
  claim (result is none) == (@offer() is not none)

  // What's told is what happened, and each shell has just what it won and what it didn't spend.
  claim if result is some(told) { told.opening == @opening and told.turns == @turns }
  claim if result is some(told) {
    every who: Diatom {
      told.shells.of(who).ornaments == winnings(@turns, who)
        and told.shells.of(who).grains == @purses().of(who).grains
    }
  }

  if @offer() is not none { return none }
  prove every who: Diatom { @view(who).shell(who) == winnings(@turns, who) } by {
    sales_match_winnings(@view(who).sales, @turns, who)
  }

  shells = Each.by(who => {
    Shell { ornaments: @view(who).shell(who), grains: @purses().of(who).grains }
  })

  Ending { opening: @opening, turns: @turns, shells }
}

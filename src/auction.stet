// Who wins one sealed auction.
import ./diatoms { Diatom, Each }
import ./purse { Grains, Weight }

// Two, three, four or five diatoms can share this many currents equally.
pub const current_count = 60

// The chance that settles a dead heat.
pub type Current = Int where 0 <= it < current_count

// The highest bid wins. Among equal bids, the diatom who is lowest in the water reaches the
// ornament first. If they are level too, the current chooses evenly among them.
pub fn winner(bids: Each<Grains>, weights: Each<Weight>, current: Current) -> Diatom? {
  claim (result is none) == every who: Diatom { bids.of(who) == 0 }
  claim if result is some(won) {
    bids.of(won) > 0 and every who: Diatom {
      bids.of(who) < bids.of(won)
        or (bids.of(who) == bids.of(won) and weights.of(who) <= weights.of(won))
    }
  }

  tied = leaders(bids, weights)
  best = tied[current % tied.size]
  if bids.of(best) > 0 { best } else { none }
}

// Those whom nobody beats on the bid, and then on weight.
fn leaders(bids: Each<Grains>, weights: Each<Weight>) -> List<Diatom> {
  Diatom.all.filter(who => {
    Diatom.all.all(other => (bids.of(other), weights.of(other)) <= (bids.of(who), weights.of(who)))
  })
}

// How many of the first `count` currents would carry the ornament to `who`.
spec fn chances(bids: Each<Grains>, weights: Each<Weight>, who: Diatom, count: Int) -> Int {
  if count <= 0 or count > current_count { return 0 }
  chances(bids, weights, who, count - 1)
    + if winner(bids, weights, count - 1) == who { 1 } else { 0 }
}

// Any two who are equal in bid and weight win by just as many of the currents.
pub proof fn dead_heats_favor_nobody(
  bids: Each<Grains>,
  weights: Each<Weight>,
  a: Diatom,
  b: Diatom,
) {
  require bids.of(a) == bids.of(b) and weights.of(a) == weights.of(b)

  claim chances(bids, weights, a, current_count) == chances(bids, weights, b, current_count)

  leaders_take_turns(bids, weights, a, current_count)
  leaders_take_turns(bids, weights, b, current_count)
}

proof fn leaders_take_turns(bids: Each<Grains>, weights: Each<Weight>, who: Diatom, count: Int) {
  require 0 <= count <= current_count

  spec tied = leaders(bids, weights)
  claim chances(bids, weights, who, count)
      == if bids.of(who) > 0 and tied.find(who) is some(place) {
        (count + tied.size - 1 - place) / tied.size
      } else {
        0
      } by {
    cases tied.size
  }

  if count > 0 { leaders_take_turns(bids, weights, who, count - 1) }
}

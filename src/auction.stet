// Who wins one sealed auction.
import ./diatoms { Diatom, Each }
import ./purse { Grains, Weight }

// The highest bid wins. Among equal bids, the diatom who is lowest in the water reaches the
// ornament first. If they are level too, the current decides, starting from the one it favors.
pub fn winner(bids: Each<Grains>, weights: Each<Weight>, favored: Diatom) -> Diatom? {
  claim (result is none) == every who: Diatom { bids.of(who) == 0 }
  claim if result is some(won) {
    bids.of(won) > 0 and every who: Diatom {
      bids.of(who) < bids.of(won)
        or (bids.of(who) == bids.of(won) and weights.of(who) <= weights.of(won))
    }
  }

  // In a dead heat, nobody is preferred to the one whom the current favors.
  claim if result is some(won) and won != favored {
    bids.of(won) != bids.of(favored) or weights.of(won) != weights.of(favored)
  }

  var best = favored
  for who in Diatom.all {
    if priority(who, bids, weights, favored) > priority(best, bids, weights, favored) { best = who }
  }

  if bids.of(best) > 0 { best } else { none }
}

fn priority(
  who: Diatom,
  bids: Each<Grains>,
  weights: Each<Weight>,
  favored: Diatom,
) -> (Int, Int, Int) {
  places_after_favored = (Int(who) - Int(favored)).floor_mod(Diatom.all.size)
  (bids.of(who), weights.of(who), -places_after_favored)
}

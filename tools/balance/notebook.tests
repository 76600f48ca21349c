import /src/test_helpers/sample_ornaments { fan_of_ribs }
import /src/test_helpers/sample_views { opening_view }

const passes = Each.by(_ => Move {})

// Notes an auction that the player passed, after which all the rivals float in one place.
fn watch(edit notes: Notebook, foreseen: Each<Move>, winner: Diatom?, others: Bearing) {
  var seen = opening_view(:you, 50, others)
  seen.sales.push(Sale { ornament: fan_of_ribs, winner, sighting: seen.opening })
  notes.record(foreseen, 0, seen)
}

test "each place's gaps are those at which a diatom floats there" (
  own: purse.Weight,
  other: purse.Weight,
) {
  for place in Bearing.all {
    expect (gaps(place).0 <= other - own <= gaps(place).1) == (bearing(own, other) == place)
  }
}

test "a speck fools the trusting watcher, but not the patient one" {
  (sight, grains) = each((Sight.trusting, 53), (Sight.patient, 41))
  var notes = Notebook(sight, opening_view(:you, 50, :well_above))
  watch(edit notes, passes, none, :just_below)
  expect notes.estimates.needle.purse().grains == grains
}

test "the patient watcher narrows a winner's purse by the likely price and by the water" {
  var notes = Notebook(:patient, opening_view(:you, 50, :level))
  watch(edit notes, Each { ..passes, ribbon: Move { bid: 15 } }, :ribbon, :far_above)
  expect notes.estimates.ribbon == Estimate { least: 33, most: 34 }
}

test "the blind player's notes are the same wherever anyone floats" (
  places: [(Bearing, Bearing); 6],
  winners: [Diatom?; 5],
) {
  var one = Notebook(:blind, opening_view(:you, 50, places[0].0))
  var other = Notebook(:blind, opening_view(:you, 50, places[0].1))
  offer = Offer { ornament: fan_of_ribs, next: fan_of_ribs }
  for at, winner in winners {
    watch(edit one, one.forecast(offer), winner, places[at + 1].0)
    watch(edit other, other.forecast(offer), winner, places[at + 1].1)
    expect one == other
  }
}

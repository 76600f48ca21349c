// Builds views for other modules' tests.
import ../diatoms { Diatom, Each }
import ../ornaments { Ornament }
import ../purse { Bearing, Grains, Purse }
import ../view { Sale, Sighting, View }

// The view before the first auction, with all the others floating in one place.
pub fn opening_view(who: Diatom, grains: Grains, others: Bearing) -> View {
  bearings = Each.by(other => if other == who { Bearing.level } else { others })
  opening = Sighting { own_weight: grains, bearings }
  View { who, purse: Purse { grains }, opening, sales: [] }
}

// Adds a sale, after which the player floats at `you` and the rest are where they were.
pub fn add_sale(edit view: View, ornament: Ornament, winner: Diatom?, you: Bearing) {
  sighting = Sighting { ..view.latest(), bearings: Each { ..view.latest().bearings, you } }
  view.sales.push(Sale { ornament, winner, sighting })
}

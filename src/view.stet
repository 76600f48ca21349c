// All that one diatom can know during the fall. Rivals decide from a View, and the player's story
// is told from one, so neither can use another's purse, trick or bid.
import ./diatoms { Diatom, Each }
import ./ornaments { Ornament }
import ./purse { Bearing, Purse, Weight }

pub const depth_count = 12

// What is being sold now, and what can be glimpsed at the next depth.
pub data Offer { ornament: Ornament, next: Ornament? }

pub data Sighting { own_weight: Weight, bearings: Each<Bearing> }

// One finished auction, and where everyone floated after it.
pub data Sale { ornament: Ornament, winner: Diatom?, sighting: Sighting }

pub data View { who: Diatom, purse: Purse, opening: Sighting, sales: List<Sale> }

pub fn View.latest(self) -> Sighting { @sales.last()?.sighting else @opening }

pub fn View.shell(self, owner: Diatom) -> List<Ornament> {
  @sales.filter(sale => sale.winner == owner).map(sale => sale.ornament)
}

// Deals a season's purses, so that everyone is poor once and rich once.
import random
import ./descent { OpeningGrains }
import ./diatoms { Diatom, Each }
import ./purse { Grains }
import ./fall_index { fall_count }

pub table Band | least: Grains | most: Grains {
  poorest      | 40            | 43
  poor         | 44            | 47
  middling     | 48            | 52
  rich         | 53            | 56
  richest      | 57            | 60
}

fn Band.holds(self, grains: Grains) -> Bool { @least <= grains <= @most }

type Place = Int where 0 <= it < 5
type Square = [[Place; 5]; 5]

// A fair arrangement is a Latin square, with a row for each fall and a column for each diatom.
// There are 161,280. Reordering the rows, the columns and the bands turns this one into 17,280 of
// them, which is 3 in 28, and turns the next into all the rest.
const rotating: Square = [
  [0, 1, 2, 3, 4],
  [1, 2, 3, 4, 0],
  [2, 3, 4, 0, 1],
  [3, 4, 0, 1, 2],
  [4, 0, 1, 2, 3],
]

const irregular: Square = [
  [0, 1, 2, 3, 4],
  [1, 0, 3, 4, 2],
  [2, 3, 4, 0, 1],
  [3, 4, 1, 2, 0],
  [4, 2, 0, 1, 3],
]

// Every square is equally likely, so earlier falls give away only what elimination does.
fn arrangement(edit rng: random.Rng) -> List<Each<Band>> {
  claim result.size == fall_count and is_latin(result)

  square = if rng.below(28) < 3 { rotating } else { irregular }
  rows = shuffled(edit rng)
  columns = shuffled(edit rng)
  bands = shuffled(edit rng)
  falls = rows.map(row => Each.by(who => band_at(square, bands, row, columns[Int(who)])))
  prove every at in 0..5 {
    every who: Diatom {
      every other: Diatom { other == who or falls[at].of(other) != falls[at].of(who) }
    }
  } by {
    bands_differ(square, bands, rows[at], columns[Int(who)], rows[at], columns[Int(other)])
  }

  prove every at in 0..5 {
    every who: Diatom {
      every earlier in 0..at { falls[earlier].of(who) != falls[at].of(who) }
    }
  } by {
    bands_differ(square, bands, rows[at], columns[Int(who)], rows[earlier], columns[Int(who)])
  }

  falls
}

fn band_at(square: Square, bands: [Place], row: Place, column: Place) -> Band {
  require bands.size == 5

  Band.all[bands[square[row][column]]]
}

// Two places in the same row, or in the same column, never have the same band.
proof fn bands_differ(square: Square, bands: [Place], r1: Place, c1: Place, r2: Place, c2: Place) {
  require square == rotating or square == irregular
  require bands.size == 5 and has_no_repeat(bands)

  claim if (r1 == r2) != (c1 == c2) {
    band_at(square, bands, r1, c1) != band_at(square, bands, r2, c2)
  }
}

fn shuffled(edit rng: random.Rng) -> List<Place> {
  claim result.size == 5 and has_no_repeat(result)

  places: [Place; 5] = [0, 1, 2, 3, 4]
  rng.sample(places, 5)
}

spec fn has_no_repeat(places: [Place]) -> Bool {
  every a in 0..places.size {
    every b in 0..places.size { a == b or places[a] != places[b] }
  }
}

spec fn is_latin(falls: [Each<Band>]) -> Bool {
  every at, bands in falls {
    every who: Diatom {
      every other: Diatom { other == who or bands.of(other) != bands.of(who) }
        and every earlier in 0..at { falls[earlier].of(who) != bands.of(who) }
    }
  }
}

// Returns the opening purses of each fall.
pub fn deal(edit rng: random.Rng) -> List<Each<Grains>> {
  claim is_fair(result)

  square = arrangement(edit rng)
  var falls = List<Each<Grains>>()
  for at, bands in square {
    invariant falls.size == at and every done in 0..at {
      every who: Diatom { band_holding(falls[done].of(who)) == square[done].of(who) }
    }

    falls.push(Each.by(who => Grains(rng.between(bands.of(who).least, bands.of(who).most))))
  }

  falls
}

// Gives the player these grains in the first fall. Changing just that purse could deal a band
// twice, so the fall in which the player has this band trades all of its purses with the first.
pub fn with_first_purse(
  take falls: List<Each<Grains>>,
  grains: OpeningGrains,
) -> List<Each<Grains>> {
  proved require is_fair(falls)
  claim is_fair(result) and result[0].you == grains

  band = Band.all.first_where(band => band.holds(grains)) else panic("every purse is in a band")
  at = falls.find_where(purses => band.holds(purses.you)) else panic("everyone gets every band")
  falls.swap(0, at)
  falls[0].you = grains
  falls
}

spec fn band_holding(grains: Int) -> Band? {
  match grains {
    40..=43 => :poorest
    44..=47 => :poor
    48..=52 => :middling
    53..=56 => :rich
    57..=60 => :richest
    else => none
  }
}

// Every purse is in a band. No two share one in a fall, and nobody is dealt one twice.
pub spec fn is_fair(falls: [Each<Grains>]) -> Bool {
  falls.size == 5 and every at, purses in falls {
    every who: Diatom {
      40 <= purses.of(who) <= 60
        and every other: Diatom {
          other == who or band_holding(purses.of(other)) != band_holding(purses.of(who))
        }
        and every earlier in 0..at {
          band_holding(falls[earlier].of(who)) != band_holding(purses.of(who))
        }
    }
  }
}

// So nobody misses a band either.
pub proof fn everyone_gets_every_band(falls: [Each<Grains>], who: Diatom, band: Band) {
  require is_fair(falls)

  claim band_holding(falls[0].of(who)) == band
    or band_holding(falls[1].of(who)) == band
    or band_holding(falls[2].of(who)) == band
    or band_holding(falls[3].of(who)) == band
    or band_holding(falls[4].of(who)) == band
}

// How a rival guesses at purses, and works out what an ornament is worth and what it will fetch.
import ./diatoms { Diatom, Each }
import ./ornaments { Ornament, finest_set_size }
import ./purse { Bearing, Grains, most_grains }
import ./view { Sighting, View, depth_count }

table likely_gap(bearing: Bearing) -> Int {
  :far_above  => -22
  :well_above => -10
  :just_above => -3
  :level      => 0
  :just_below => 3
  :well_below => 10
  :far_below  => 22
}

// A guess is a weight that would really float where the other was seen.
pub proof fn guesses_fit_sightings(seen: Bearing) {
  claim purse.bearing(30, 30 + likely_gap(seen)) == seen
}

// A guess is kept to what a purse can hold.
fn guess_from(sighting: Sighting, other: Diatom) -> Grains {
  (sighting.own_weight + likely_gap(sighting.bearings.of(other))).clamp(0, most_grains)
}

// Believes the latest sighting, tricks and all.
pub fn trusting_guesses(view: View) -> Each<Grains> {
  Each.by(other => guess_from(view.latest(), other))
}

// Only a winner loses glass, so any other change is a trick. This believes the middle one of all
// the sightings since each diatom last won, and the earlier one if there are only two.
pub fn patient_guesses(view: View) -> Each<Grains> {
  Each.by(other => {
    var guesses: List<Grains> = [guess_from(view.opening, other)]
    for sale in view.sales {
      if sale.winner == other { guesses.clear() }
      guesses.push(guess_from(sale.sighting, other))
    }

    if guesses.size == 2 { guesses[0] } else { guesses.sorted()[guesses.size / 2] }
  })
}

// How much a shell wants an ornament. That is worth `base` grains and `percent` of the purse, less
// `thrift` hundredths of a grain for each ornament still to come.
//
// The large shares are what make a purse worth watching. Without the thrift, rivals would spend
// early, and a player could win just by waiting. After a change here, search again for the players
// in tools/balance.
pub table Longing | base: Int | percent: Int | thrift: Int {
  idle            | 3         | 35           | 140  // It wouldn't enlarge the finest set.
  curious         | -11       | 70           | 150  // It would be the first ornament.
  keen            | 0         | 55           | 75   // It would make a pair.
  smitten         | 8         | 65           | 0    // It would make a set of three or four.
}

pub fn longing(shell: [Ornament], ornament: Ornament) -> Longing {
  claim never panics
  claim terminates

  enlarged = finest_set_size(shell + [ornament])
  if enlarged == finest_set_size(shell) { return :idle }
  match enlarged {
    1 => :curious
    2 => :keen
    else => :smitten
  }
}

// Glass is of little use on the seabed, so the worth rises to the whole purse at the last depth.
pub fn worth(view: View, longing: Longing, grains: Grains) -> Int {
  require view.sales.size < depth_count

  // Anything is worth a grain, and nothing more than the purse.
  claim min(1, grains) <= result <= grains

  depths_left = depth_count - view.sales.size
  hundredths = 100 * longing.base + grains * longing.percent - longing.thrift * (depths_left - 1)
  usual = min(max(hundredths / 100, 1), grains)
  usual + (grains - usual) / (depths_left * depths_left)
}

// The highest bid to be expected from the others. Their shells are plain to see, but their purses
// are guesses, which is why a bluff works.
pub fn expected_bid(view: View, ornament: Ornament, guesses: Each<Grains>) -> Int {
  require view.sales.size < depth_count
  claim never panics
  claim terminates

  var highest = 0
  for other in view.who.companions() {
    highest = max(highest, worth(view, longing(view.shell(other), ornament), guesses.of(other)))
  }

  highest
}

// What a player makes of the rivals' purses, and so of their next bids. All of it comes from the
// player's own View and the rivals' known habits.
import /src/diatoms { Diatom, Each }
import /src/purse { Bearing, Grains, Guise, Move, Purse, Trick, bearing, most_grains, shift }
import /src/reckoning { trusting_guesses }
import /src/rivals
import /src/view { Offer, Sale, Sighting, View }

// How a player reads the water.
pub type Sight =
  | blind     // never looks
  | trusting  // takes the latest sighting for the truth
  | patient   // weighs each sighting against the earlier ones

// What a purse is thought to hold.
pub data Estimate { least: Grains, most: Grains, guise: Guise = :plain }

pub fn Estimate.purse(self) -> Purse { Purse { grains: (@least + @most) / 2, guise: @guise } }

fn exactly(purse: Purse) -> Estimate {
  Estimate { least: purse.grains, most: purse.grains, guise: purse.guise }
}

// How far a price may be from the bid that was foreseen.
const price_slack = 2

// `imagined` has what each diatom would have seen if the estimates had been right.
pub type Notebook { sight: Sight, pub readonly estimates: Each<Estimate>, imagined: List<View> }

pub fn Notebook.new(sight: Sight, seen: View) -> Notebook {
  estimates = sighted(sight, Each.by(_ => Estimate { least: 40, most: 60 }), seen)
  imagined = Diatom.all.map(who => {
    View { who, purse: estimates.of(who).purse(), opening: sighting(estimates, who), sales: [] }
  })

  Notebook { sight, estimates, imagined }
}

// What each rival would do with the purse that it's thought to have, and a whim of one grain.
pub fn Notebook.forecast(self, offer: Offer) -> Each<Move> {
  Each.by(who => if who == :you { Move {} } else { rivals.choose(@imagined[Int(who)], offer, 1) })
}

pub fn highest_bid(moves: Each<Move>) -> Grains {
  max(max(moves.pillbox.bid, moves.needle.bid), max(moves.ribbon.bid, moves.moon.bid))
}

// Takes note of the auction that has just ended.
pub fn Notebook.record(edit self, foreseen: Each<Move>, own_bid: Grains, seen: View) {
  sale = seen.sales.last() else panic("there has been an auction")
  expected = Each.by(who => {
    (before, move) = (@estimates.of(who), foreseen.of(who))
    guise = before.purse().after(move, false).guise
    if sale.winner != who { return Estimate { ..before, guise } }

    price = max(own_bid, if move.bid > 0 { move.bid } else { highest_bid(foreseen) })
    Estimate {
      least: max(before.least - price - price_slack, 0),
      most: max(before.most - max(price - price_slack, own_bid), 0),
      guise,
    }
  })

  @estimates = sighted(@sight, expected, seen)
  for edit view in @imagined {
    view.purse = @estimates.of(view.who).purse()
    view.sales.push(Sale { ..sale, sighting: sighting(@estimates, view.who) })
  }
}

// Corrects what was expected by a look at the water. No other code here reads a real sighting.
fn sighted(sight: Sight, expected: Each<Estimate>, seen: View) -> Each<Estimate> {
  Each.by(who => match sight {
    _ if who == :you => exactly(seen.purse)
    :blind => exactly(expected.of(who).purse())
    :trusting => exactly(Purse { grains: trusting_guesses(seen).of(who) })
    :patient => {
      trick = if seen.sales.is_empty() { none } else { trick_of(who) }
      reconciled(expected.of(who), seen.latest(), who, trick)
    }
  })
}

table trick_of(who: Diatom) -> Trick? {
  :pillbox         => :oil
  :needle or :moon => :speck
  :you or :ribbon  => none
}

// How much heavier than the watcher a diatom in this place is, at the least and at the most.
table gaps(bearing: Bearing) -> (Int, Int) {
  :far_above  => (-84, -16)
  :well_above => (-15, -6)
  :just_above => (-5, -1)
  :level      => (0, 0)
  :just_below => (1, 5)
  :well_below => (6, 15)
  :far_below  => (16, 84)
}

// Finds the guise that best explains a sighting, and narrows the estimate to fit.
fn reconciled(expected: Estimate, latest: Sighting, who: Diatom, habit: Trick?) -> Estimate {
  (least_gap, most_gap) = gaps(latest.bearings.of(who))
  (lightest, heaviest) = (latest.own_weight + least_gap, latest.own_weight + most_gap)
  var guises: List<Guise> = [expected.guise, :plain]
  if habit is some(trick) { guises += [:fresh(trick), :fading(trick)] }
  guise = guises.min_by(guess => {
    misfit = max(lightest - shift(guess) - expected.most, expected.least - heaviest + shift(guess))
    2 * max(misfit, 0) + surprise(expected.guise, guess)
  }) else panic("there are guises")

  (low, high) = (lightest - shift(guise), heaviest - shift(guise))
  Estimate {
    least: expected.least.clamp(low, high).clamp(0, most_grains),
    most: expected.most.clamp(low, high).clamp(0, most_grains),
    guise,
  }
}

// It's easy to misjudge whether a trick has just been taken, and harder to have missed an old one.
fn surprise(expected: Guise, guess: Guise) -> Int {
  if guess == expected { return 0 }
  if guess is :fading(_) or expected is :fading(_) { 3 } else { 1 }
}

fn sighting(estimates: Each<Estimate>, who: Diatom) -> Sighting {
  own_weight = estimates.of(who).purse().weight()
  bearings = Each.by(other => bearing(own_weight, estimates.of(other).purse().weight()))
  Sighting { own_weight, bearings }
}

// The four companions and their habits, which are the same in every game.
import ./diatoms { Diatom, Each }
import ./ornaments { Ornament }
import ./purse { Grains, Move }
import ./reckoning { expected_bid, longing, patient_guesses, trusting_guesses, worth }
import ./view { Offer, View, depth_count }

// The only chance in a rival's decision: one grain more, or not. A larger whim would drown what the
// water tells.
pub type Whim = Int where 0 <= it <= 1

const most_in_small_bid = 16
const least_in_big_bid = 18

pub fn choose(view: View, offer: Offer, whim: Whim) -> Move {
  require view.who != :you and view.sales.size < depth_count
  claim never panics
  claim terminates

  // Rivals play by the same rules as the player.
  claim view.purse.refusal(result) is none

  // Old Pillbox bids more than 16 grains only if he took oil at the depth before, and oil is never
  // a false alarm: he keeps the glass for a big bid, and then makes it.
  claim if view.who == :pillbox {
    (result.bid <= 16 or view.purse.guise == :fresh(:oil))
      and (result.trick is none or (result.trick == :oil and offer.next is not none))
      and (result.trick is none or view.purse.grains - result.bid >= 18)
      and (view.purse.guise != :fresh(:oil) or result.bid >= min(18, view.purse.grains))
  }

  // He takes it whenever he can afford to and glimpses a match or the last ornament, and only then.
  claim if view.who == :pillbox {
    (result.trick == :oil)
      == (view.purse.guise == :plain
        and view.purse.grains >= 18
        and offer.next is some(next)
        and (view.sales.size == 10 or longing(view.shell(:pillbox), next) is :keen | :smitten))
  }

  // With nobody above her, Needle spends nothing, and clings to a speck if she can. That is the
  // only time that she bluffs.
  spec is_last = every other: Diatom { not view.latest().bearings.of(other).is_above() }
  claim if view.who == :needle and is_last { result.bid == 0 }
  claim if view.who == :needle {
    if is_last and view.purse.guise == :plain {
      result.trick == :speck
    } else {
      result.trick is none
    }
  }

  // Ribbon never bluffs, and gives way to anyone well or far below her who is building a set.
  claim if view.who == :ribbon { result.trick is none }
  claim every other: Diatom {
    if view.who == :ribbon
        and other != :ribbon
        and view.latest().bearings.of(other) is :well_below | :far_below
        and longing(view.shell(other), offer.ornament) is :keen | :smitten {
      result.bid == 0
    }
  }

  // Little Moon pays as if for a pair of her own to spoil anyone's set of three or four.
  claim every other: Diatom {
    if view.who == :moon
        and other != :moon
        and longing(view.shell(other), offer.ornament) == :smitten {
      result.bid >= min(worth(view, :keen, view.purse.grains) + whim, view.purse.grains)
    }
  }

  // She hides a big bid behind a speck whenever she can, and has no other trick.
  claim if view.who == :moon {
    if result.bid >= 18 and view.purse.guise == :plain {
      result.trick == :speck
    } else {
      result.trick is none
    }
  }

  match view.who {
    :pillbox => pillbox_move(view, offer, whim)
    :needle => needle_move(view, offer.ornament, whim)
    :ribbon => ribbon_move(view, offer.ornament, whim)
    :moon => moon_move(view, offer.ornament, whim)
    :you => panic("the player isn't a rival")
  }
}

fn pillbox_move(view: View, offer: Offer, whim: Whim) -> Move {
  usual = usual_bid(view, offer.ornament, trusting_guesses(view), whim)
  if view.purse.guise == :fresh(:oil) {
    return Move { bid: affordable(view, max(usual, least_in_big_bid) + whim) }
  }

  small = min(usual, most_in_small_bid)
  spare = view.purse.grains - least_in_big_bid
  if spare >= 0 and view.purse.can_trick() and is_pillbox_tempted(view, offer.next) {
    return Move { bid: min(small, spare), trick: :oil }
  }

  Move { bid: small }
}

fn is_pillbox_tempted(view: View, glimpsed: Ornament?) -> Bool {
  next = glimpsed else return false
  is_last_chance = view.sales.size == depth_count - 2
  is_last_chance or longing(view.shell(:pillbox), next) is :keen | :smitten
}

fn needle_move(view: View, ornament: Ornament, whim: Whim) -> Move {
  if Diatom.all.any(other => view.latest().bearings.of(other).is_above()) {
    return Move { bid: usual_bid(view, ornament, trusting_guesses(view), whim) }
  }

  if view.purse.can_trick() { Move { trick: :speck } } else { Move {} }
}

// Ribbon never bluffs and never suspects it. She gives way to anyone who seems much richer and is
// building a set with the ornament.
fn ribbon_move(view: View, ornament: Ornament, whim: Whim) -> Move {
  is_daunted = view.who.companions().any(other => {
    view.latest().bearings.of(other) is :well_below | :far_below
      and longing(view.shell(other), ornament) is :keen | :smitten
  })

  if is_daunted { return Move {} }
  Move { bid: usual_bid(view, ornament, trusting_guesses(view), whim) }
}

// Little Moon watches patiently, and will pay to spoil another's set of three. She hides a big bid
// behind a speck, so that her wins look cheap.
fn moon_move(view: View, ornament: Ornament, whim: Whim) -> Move {
  guesses = patient_guesses(view)
  var bid = usual_bid(view, ornament, guesses, whim)
  if view.who.companions().any(other => longing(view.shell(other), ornament) == :smitten) {
    bid = max(bid, affordable(view, worth(view, :keen, view.purse.grains) + whim))
  }

  if bid >= least_in_big_bid and view.purse.can_trick() { return Move { bid, trick: :speck } }
  Move { bid }
}

// Bids enough to beat the others and, since their purses are only guesses, two thirds of the way on
// to the ornament's worth. If they seem ready to pay more than that, it goes halfway to meet them,
// but no more than a tenth over its worth.
fn usual_bid(view: View, ornament: Ornament, guesses: Each<Grains>, whim: Whim) -> Grains {
  claim result <= view.purse.grains

  // Apart from the whim, it goes over the worth only to meet the others, and never far over.
  spec limit = worth(view, longing(view.shell(view.who), ornament), view.purse.grains)
  spec enough = expected_bid(view, ornament, guesses) + 1
  claim result - whim <= max(limit, enough)
  claim 10 * (result - whim) <= 11 * limit

  // It keeps at least a third of what it could save by bidding just enough to win.
  claim if enough <= limit { 3 * (limit - (result - whim)) >= limit - enough }

  // It never expects to lose an ornament while bidding less than the worth.
  claim result >= enough or result >= limit

  value = worth(view, longing(view.shell(view.who), ornament), view.purse.grains)
  expected = expected_bid(view, ornament, guesses)
  bid = if expected < value {
    (expected + 1 + 2 * value) / 3
  } else {
    min((value + expected) / 2, value * 11 / 10)
  }

  affordable(view, bid + whim)
}

fn affordable(view: View, wish: Int) -> Grains { min(wish, view.purse.grains) }

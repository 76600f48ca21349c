// One diatom's store of glass, the tricks that disguise it, and the weight that they add up to.
import json { Json }

pub const most_grains = 60

pub type Grains = Int where 0 <= it <= most_grains

// How much a fresh trick changes a diatom's weight. A fading one changes it by half as much.
pub const trick_grains = 12

pub type Weight = Int where -trick_grains <= it <= most_grains + trick_grains

pub type Trick = oil | speck

pub type Guise = plain | fresh(Trick) | fading(Trick)

pub table shift(guise: Guise) -> Int {
  :fresh(:oil)    => -trick_grains
  :fading(:oil)   => -trick_grains / 2
  :plain          => 0
  :fading(:speck) => trick_grains / 2
  :fresh(:speck)  => trick_grains
}

pub data Purse { grains: Grains, guise: Guise = :plain }

// What a diatom does at one depth. A bid of 0 is a pass.
pub data Move { bid: Grains = 0, trick: Trick? = none }

pub Move is Json

pub type Refusal = too_little_glass | trick_not_worn_off

pub fn Purse.weight(self) -> Weight {
  claim result - @grains == match @guise {
    :plain => 0
    :fresh(trick) => if trick == :oil { -12 } else { 12 }
    :fading(trick) => if trick == :oil { -6 } else { 6 }
  }

  @grains + shift(@guise)
}

// A diatom has to be seen once at its true weight before it can bluff again.
pub fn Purse.can_trick(self) -> Bool { @guise == :plain }

pub fn Purse.refusal(self, move: Move) -> Refusal? {
  claim (result is none) == (move.bid <= @grains and (move.trick is none or @guise == :plain))

  if move.bid > @grains { return :too_little_glass }
  if move.trick is not none and not @can_trick() { return :trick_not_worn_off }
  none
}

pub fn Purse.after(self, move: Move, has_won: Bool) -> Purse {
  require @refusal(move) is none
  claim result.grains == @grains - (if has_won { move.bid } else { 0 })
  claim if move.trick is some(trick) { result.guise == :fresh(trick) }
  claim if move.trick is none {
    if @guise is :fresh(trick) { result.guise == :fading(trick) } else { result.guise == :plain }
  }

  guise: Guise = match @guise {
    :plain => if move.trick is some(trick) { :fresh(trick) } else { :plain }
    :fresh(trick) => :fading(trick)
    :fading(_) => :plain
  }

  Purse { grains: if has_won { @grains - move.bid } else { @grains }, guise }
}

// Where another diatom floats, as seen from one's own place in the water.
pub type Bearing = far_above | well_above | just_above | level | just_below | well_below | far_below

pub const just_within = 5
pub const well_within = 15

pub fn bearing(own: Weight, other: Weight) -> Bearing {
  // The lighter diatom is always above the heavier one.
  claim result.is_above() == (other < own)
  claim (result is :just_below | :well_below | :far_below) == (other > own)
  claim (result == :level) == (other == own)

  claim (result is :just_above | :just_below) == (1 <= (other - own).abs() <= 5)
  claim (result is :far_above | :far_below) == ((other - own).abs() >= 16)

  gap = other - own
  if gap < -well_within { return :far_above }
  if gap < -just_within { return :well_above }
  if gap < 0 { return :just_above }
  if gap == 0 { return :level }
  if gap <= just_within { return :just_below }
  if gap <= well_within { :well_below } else { :far_below }
}

pub fn Bearing.is_above(self) -> Bool { self is :far_above | :well_above | :just_above }

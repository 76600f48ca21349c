// Returns the weight at each of the three sightings that follow a trick.
fn weights_after(trick: Trick) -> List<Int> {
  first = Purse { grains: 40 }.after(Move { trick }, false)
  second = first.after(Move {}, false)
  third = second.after(Move {}, false)
  [first.weight(), second.weight(), third.weight()]
}

test "a trick fades, and is gone at the third sighting" {
  expect weights_after(:oil) == [28, 34, 40]
  expect weights_after(:speck) == [52, 46, 40]
}

test "only a winning bid costs glass" {
  expect Purse { grains: 40 }.after(Move { bid: 15 }, true).weight() == 25
  expect Purse { grains: 40 }.after(Move { bid: 15 }, false).weight() == 40
}

test "a speck can't be spent, and oil hides glass that still can be" {
  expect Purse { grains: 10, guise: :fresh(:speck) }.refusal(Move { bid: 11 }) == :too_little_glass
  expect Purse { grains: 10, guise: :fresh(:oil) }.refusal(Move { bid: 10 }) is none
}

test "a new trick has to wait for the last one to wear off" {
  guise = each(Guise.fresh(:oil), Guise.fading(:speck))
  expect Purse { grains: 10, guise }.refusal(Move { trick: :oil }) == :trick_not_worn_off
}

test "a bearing changes at the edge of each band" {
  weights: List<Weight> = [14, 15, 24, 25, 29, 30, 31, 35, 36, 45, 46]
  expect weights.map(other => bearing(30, other)) == [
    :far_above,
    :well_above,
    :well_above,
    :just_above,
    :just_above,
    :level,
    :just_below,
    :just_below,
    :well_below,
    :well_below,
    :far_below,
  ]
}

const level: Each<Weight> = Each { you: 40, pillbox: 40, needle: 40, ribbon: 40, moon: 40 }
const passes: Each<Grains> = Each { you: 0, pillbox: 0, needle: 0, ribbon: 0, moon: 0 }

test "the highest bid wins, however light the bidder" {
  bids = Each { ..passes, you: 8, ribbon: 9 }
  expect winner(bids, Each { ..level, ribbon: -3 }, each(0..current_count)) == :ribbon
}

test "nobody wins if everyone passes" {
  expect winner(passes, level, each(0..current_count)) is none
}

test "a tie goes to whoever is lower in the water" {
  bids = Each { ..passes, you: 8, ribbon: 8 }
  expect winner(bids, Each { ..level, you: 41, moon: 60 }, each(0..current_count)) == :you
}

test "the current gives each diatom an equal share of the dead heats" {
  who = each(Diatom.all)
  winners =
    List.filled_by(current_count, current => winner(Each.by(_ => Grains(5)), level, current))
  expect 5 * winners.count(won => won == who) == current_count
}

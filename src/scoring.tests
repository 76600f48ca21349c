import ./test_helpers/sample_scores { fall_where, pair, season_of, three }

fn points_of(fall: Each<Score>) -> List<Int> { Diatom.all.map(who => Int(fall.of(who).points)) }

fn ringed(fall: Each<Score>) -> List<Diatom> { Diatom.all.filter(who => fall.of(who).has_ring) }

fn winners(falls: [Each<Score>]) -> List<Diatom> {
  Diatom.all.filter(who => wins_season(falls, who))
}

test "a ring earns 5, and each richer companion with a strictly worse shell earns 1" {
  fall = fall_where(ribbon: pair)
  expect points_of(fall) == [2, 0, 7, 1, 0] and ringed(fall) == [:needle]
  expect fall.you.outdid == [:pillbox, :moon]
}

test "a shared ring is worth 5 to each" {
  fall = fall_where(ribbon: three)
  expect points_of(fall) == [2, 0, 6, 6, 0] and ringed(fall) == [:needle, :ribbon]
}

test "a shell that's worse by just a grain counts as worse" {
  expect fall_where(ribbon: Shell { ..pair, grains: 9 }).you.outdid == [:pillbox, :ribbon, :moon]
}

test "equal points go to more rings, and those still equal share the season" {
  expect winners(season_of([5, 5, 2, 0, 0], [0, 0, 7, 4, 1])) == [:you]
  expect winners(season_of([5, 5, 2, 0, 0], [0, 0, 7, 5, 0])) == [:you, :needle]
}

test "points count before rings" {
  expect winners(season_of([5, 5, 2, 0, 0], [4, 4, 4, 1, 0])) == [:needle]
}

test "the ranking has the leader first, by points and then rings" {
  expect ranking(season_of([0, 0, 7, 4, 1], [5, 5, 2, 0, 0]))
    == [:needle, :you, :pillbox, :ribbon, :moon]
  expect ranking([fall_where(ribbon: pair)]) == [:needle, :you, :ribbon, :pillbox, :moon]
}

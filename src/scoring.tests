import ./test_helpers/sample_scores { pair, scores_where, season_of, three }

fn points_of(scores: Each<Score>) -> List<Int> { Diatom.all.map(who => Int(scores.of(who).points)) }

fn ringed(scores: Each<Score>) -> List<Diatom> { Diatom.all.filter(who => scores.of(who).has_ring) }

fn winners(scorecard: [Each<Score>]) -> List<Diatom> {
  Diatom.all.filter(who => wins_season(scorecard, who))
}

test "a ring earns 5, and each richer companion with a strictly worse shell earns 1" {
  scores = scores_where(ribbon: pair)
  expect points_of(scores) == [2, 0, 7, 1, 0] and ringed(scores) == [:needle]
  expect scores.you.outdid == [:pillbox, :moon]
}

test "a shared ring is worth 5 to each" {
  scores = scores_where(ribbon: three)
  expect points_of(scores) == [2, 0, 6, 6, 0] and ringed(scores) == [:needle, :ribbon]
}

test "a shell that's worse by just a grain counts as worse" {
  expect scores_where(ribbon: Shell { ..pair, grains: 9 }).you.outdid == [:pillbox, :ribbon, :moon]
}

test "equal points go to more rings, and those still equal share the season" {
  expect winners(season_of([5, 5, 2, 0, 0], [0, 0, 7, 4, 1])) == [:you]
  expect winners(season_of([5, 5, 2, 0, 0], [0, 0, 7, 5, 0])) == [:you, :needle]
}

test "points count before rings" {
  expect winners(season_of([5, 5, 2, 0, 0], [4, 4, 4, 1, 0])) == [:needle]
}

test "the ranking has the leader first, by points and then rings" {
  expect ranking(season_of([0, 0, 7, 4, 1], [5, 5, 2, 0, 0]))
    == [:needle, :you, :pillbox, :ribbon, :moon]
  expect ranking([scores_where(ribbon: pair)]) == [:needle, :you, :ribbon, :pillbox, :moon]
}

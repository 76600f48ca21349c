import ./purse { Guise, Purse }

// Plays the current fall to its end, with this bid whenever the purse allows it.
fn Season.finish_fall(edit self, bid: Int) -> Ending {
  while @phase() == :falling {
    @play(:move(Move { bid: if bid <= @game().your_view().purse.grains { bid } else { 0 } }))
  }

  @game().ending() else panic("the fall is over")
}

fn endings(seed: Int, bid: Int, chosen_purse: OpeningGrains? = none) -> List<Ending> {
  var season = Season(seed, chosen_purse)
  List.filled_by(5, at => {
    if at > 0 { season.play(:next) }
    season.finish_fall(bid)
  })
}

test "my moves never change a later deal" (seed: Int) {
  (passing, bidding) = (endings(seed, 0), endings(seed, 14))
  for at in 0..5 {
    expect passing[at].opening == bidding[at].opening
    expect passing[at].turns.map(turn => turn.ornament)
      == bidding[at].turns.map(turn => turn.ornament)
  }
}

test "rivals ignore earlier falls and the standings" (seed: Int) {
  var passing = Season(seed), bidding = Season(seed)
  _ = (passing.finish_fall(0), bidding.finish_fall(20))
  passing.play(:next)
  bidding.play(:next)
  expect passing.finish_fall(14) == bidding.finish_fall(14)
}

test "each fall has fresh ornaments" (seed: Int) {
  orders = endings(seed, 0).map(ending => ending.turns.map(turn => turn.ornament))
  expect Set.of(orders).size == 5
}

test "no glass, ornament or trick carries over" {
  var season = Season(7)
  for bid in [30] + List.filled(10, 0) { season.play(:move(Move { bid })) }
  season.play(:move(Move { trick: :oil }))
  expect season.game().your_view().shell(:you).size == 1
  season.play(:next)
  seen = season.game().your_view()
  expect seen.sales.is_empty() and seen.purse.guise == :plain and seen.purse.grains >= 40
  expect seen.opening.own_weight == seen.purse.grains
}

test "a step out of turn is refused, and changes nothing" {
  var season = Season(7)
  for at in 0..5 {
    falling = copy season
    expect season.play(:next) fails OutOfTurn {}
    expect season == falling and season.scores().size == at

    _ = season.finish_fall(14)
    ended = copy season
    expect season.play(:move(Move {})) fails OutOfTurn {}
    expect season == ended and season.scores().size == at + 1
    expect season.phase() == if at < 4 { Phase.waiting } else { Phase.over }
    if at < 4 { season.play(:next) }
  }

  expect season.play(:next) fails OutOfTurn {}
}

test "a chosen purse opens the first fall, and moves no ornament" (
  seed: Int,
  grains: OpeningGrains,
) {
  (usual, chosen) = (endings(seed, 0), endings(seed, 14, grains))
  expect chosen[0].opening.you.grains == grains
  for at in 0..5 {
    expect chosen[at].turns.map(turn => turn.ornament) == usual[at].turns.map(turn => turn.ornament)
  }
}

test "a fall whose purses stay has its usual whims and currents" (
  seed: Int,
  grains: OpeningGrains,
) {
  (usual, chosen) = (Season(seed), Season(seed, grains))
  expect [1, 2, 3, 4].count(at => chosen.games[at] == usual.games[at]) >= 3
  expect Season(seed, usual.game().your_view().purse.grains).games == usual.games
}

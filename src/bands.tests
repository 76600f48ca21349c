import ./test_helpers/fairness { band_of, expect_fair }

fn dealt(seed: Int) -> List<Each<Grains>> {
  var rng = random.new(seed)
  deal(edit rng)
}

fn rows_of(falls: [Each<Grains>]) -> List<List<Int>> {
  falls.map(purses => Diatom.all.map(who => Int(purses.of(who))))
}

// The bands of a deal, with a row for each fall.
fn square_of(falls: [Each<Grains>]) -> List<List<Int>> {
  falls.map(purses => Diatom.all.map(who => band_of(purses.of(who))))
}

test "everyone is dealt each band once, and no two share a band in a fall" (seed: Int) {
  expect_fair(rows_of(dealt(seed)))
}

// With its first row and then its first column put in order, a square is one of 56. Each of those
// stands for 2,880 squares.
fn reduced(square: [List<Int>]) -> List<List<Int>> {
  columns = [0, 1, 2, 3, 4].sorted_by(column => square[0][column])
  square.map(row => columns.map(column => row[column])).sorted()
}

test "the arrangement is drawn evenly from all that are possible" {
  squares = List.filled_by(28_000, seed => square_of(dealt(seed)))
  var kinds = Map<List<List<Int>>, Int>()
  for square in squares { kinds.increment(reduced(square)) }
  expect kinds.size == 56 and kinds.all((_, count) => 410 <= count <= 590)

  // This many even draws from 161,280 meet about 25,704 different ones, give or take 43.
  expect 25_530 <= Set.of(squares).size <= 25_880
}

test "each amount is drawn evenly within its band, and says nothing of the next fall's" {
  var amounts = Map<Int, Int>(), pairs = Set<(Int, Int)>()
  for seed in 0..4000 {
    falls = rows_of(dealt(seed)).map(purses => purses.sorted())
    for grains in falls.flat_map(purses => purses) { amounts.increment(grains) }
    for band in 0..5 { pairs.add((falls[0][band], falls[1][band])) }
  }

  expect amounts.size == 21 and amounts.all((grains, count) => {
    (count - if band_of(grains) == 2 { 4000 } else { 5000 }).abs() <= 250
  })

  expect pairs.size == 4 * 16 + 25
}

test "whatever first purse I choose, I have it and the deal is still fair" (seed: Int) {
  for grains in 40..=60 {
    falls = with_first_purse(dealt(seed), grains)
    expect falls[0].you == grains
    expect_fair(rows_of(falls))
  }
}

test "a first purse in my usual band changes no other purse" (seed: Int) {
  usual = dealt(seed)
  for grains in 40..=60 {
    if band_of(grains) != band_of(usual[0].you) { continue }
    expect with_first_purse(usual, grains) == [Each { ..usual[0], you: grains }] + usual[1..]
  }
}

test "a first purse in another band makes that band's fall trade purses with the first" {
  usual = dealt(7)
  expect usual.map(purses => Int(purses.you)) == [58, 51, 53, 44, 41]
  expect with_first_purse(usual, 47)
    == [Each { ..usual[3], you: 47 }, usual[1], usual[2], usual[0], usual[4]]
}

test "with a first purse, the arrangement is drawn evenly from all that fit it" {
  grains: OpeningGrains = each(40, 50, 60)
  squares = List.filled_by(14_000, seed => square_of(with_first_purse(dealt(seed), grains)))

  // A fifth of the squares fit. This many even draws from those 32,256 meet about 11,358 different
  // ones, give or take 39.
  expect 11_200 <= Set.of(squares).size <= 11_515
}

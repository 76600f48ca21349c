fn dealt(seed: Int) -> List<Each<Grains>> {
  var rng = random.new(seed)
  deal(edit rng)
}

fn band_of(grains: Int) -> Int {
  expect 40 <= grains <= 60
  [44, 48, 53, 57].count(least => grains >= least)
}

// The bands that a seed deals, with a row for each fall.
fn square_of(seed: Int) -> List<List<Int>> {
  dealt(seed).map(purses => Diatom.all.map(who => band_of(purses.of(who))))
}

test "everyone is dealt each band once, and no two share a band in a fall" (seed: Int) {
  square = square_of(seed)
  expect square.size == 5
  for at in 0..5 {
    expect square[at].sorted() == [0, 1, 2, 3, 4]
    expect square.map(row => row[at]).sorted() == [0, 1, 2, 3, 4]
  }
}

// With its first row and then its first column put in order, a square is one of 56. Each of those
// stands for 2,880 squares.
fn reduced(square: [List<Int>]) -> List<List<Int>> {
  columns = [0, 1, 2, 3, 4].sorted_by(column => square[0][column])
  square.map(row => columns.map(column => row[column])).sorted()
}

test "the arrangement is drawn evenly from all that are possible" {
  squares = List.filled_by(28_000, seed => square_of(seed))
  var kinds = Map<List<List<Int>>, Int>()
  for square in squares { kinds.increment(reduced(square)) }
  expect kinds.size == 56 and kinds.all((_, count) => 410 <= count <= 590)

  // This many even draws from 161,280 meet about 25,704 different ones, give or take 43.
  expect 25_530 <= Set.of(squares).size <= 25_880
}

test "each amount is drawn evenly within its band, and says nothing of the next fall's" {
  var amounts = Map<Int, Int>(), pairs = Set<(Int, Int)>()
  for seed in 0..4000 {
    falls = dealt(seed).map(purses => Diatom.all.map(who => Int(purses.of(who))).sorted())
    for grains in falls.flat_map(purses => purses) { amounts.increment(grains) }
    for band in 0..5 { pairs.add((falls[0][band], falls[1][band])) }
  }

  expect amounts.size == 21 and amounts.all((grains, count) => {
    (count - if band_of(grains) == 2 { 4000 } else { 5000 }).abs() <= 250
  })

  expect pairs.size == 4 * 16 + 25
}

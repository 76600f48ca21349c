// Judges a season's purses by the bands in README.md, and calls nothing in bands.stet.

// Returns 0 for the poorest band, up to 4 for the richest.
pub fn band_of(grains: Int) -> Int {
  expect 40 <= grains <= 60
  [44, 48, 53, 57].count(least => grains >= least)
}

// Expects each band once in each fall, and once for each diatom. `purses` has a row for each fall.
pub fn expect_fair(purses: [List<Int>]) {
  square = purses.map(row => row.map(grains => band_of(grains)))
  expect square.size == 5
  for at in 0..5 {
    expect square[at].sorted() == [0, 1, 2, 3, 4]
    expect square.map(row => row[at]).sorted() == [0, 1, 2, 3, 4]
  }
}

import ./purse { Move }

test "what the opening says about prices is true three times in four" {
  expect introduction.contains("Early ornaments usually fetch 8 to 17 grains")
  bid = each(0, 13)
  var prices = List<Int>()
  for seed in 0..500 {
    var game = Game(seed)
    while game.offer() is not none {
      game.play(Move { bid: min(bid, game.your_view().purse.grains) })
    }

    ending = game.ending() else panic("the game is over")
    for turn in ending.turns[..4] {
      prices.push(if turn.winner is some(won) { turn.moves.of(won).bid } else { 0 })
    }
  }

  expect 4 * prices.count(price => 8 <= price <= 17) >= 3 * prices.size
}

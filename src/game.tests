fn play_out(seed: Int, player: fn(View, Offer) -> Move) -> Ending {
  var game = Game.new(seed)
  while game.offer() is some(offer) { game.play(player(game.your_view(), offer)) }
  game.ending() else panic("the game is over")
}

// Plays each wish as far as the rules allow.
fn play_wishes(seed: Int, wishes: [Move; 12]) -> Ending {
  play_out(seed, (seen, _) => {
    wish = wishes[seen.sales.size]
    Move {
      bid: wish.bid % (seen.purse.grains + 1),
      trick: if seen.purse.can_trick() { wish.trick } else { none },
    }
  })
}

test "a refused move changes nothing" {
  var game = Game.new(1)
  game.play(Move { bid: 1, trick: :oil })
  before = copy game
  expect game.play(Move { trick: :speck }) fails :trick_not_worn_off
  expect game.play(Move { bid: game.your_view().purse.grains + 1 }) fails :too_little_glass
  expect game == before
}

// The whims come from the same generator as the purses, so no proof can show that they're
// unrelated.
test "a whim says nothing of the player's purse" {
  var counts = Map<(Int, Diatom, Bool, Int), Int>()
  for seed in 0..2000 {
    game = Game.new(seed)
    is_rich = game.your_view().purse.grains > 50
    for depth, whims in game.whims {
      for who in Diatom.you.companions() { counts.increment((depth, who, is_rich, whims.of(who))) }
    }
  }

  // Each of the two whims should come up about 500 times, for the rich and for the poor.
  expect counts.size == 12 * 4 * 2 * 2
  expect counts.all((_, count) => 410 <= count <= 590)
}

test "in any game, Old Pillbox bids big exactly when he has just taken oil" (
  seed: Int,
  wishes: [Move; 12],
) {
  var took_oil = false
  for turn in play_wishes(seed, wishes).turns {
    expect if took_oil { turn.moves.pillbox.bid >= 18 } else { turn.moves.pillbox.bid <= 16 }
    took_oil = turn.moves.pillbox.trick == :oil
  }
}

test "in any game, Needle clings when she's the lightest" (seed: Int, wishes: [Move; 12]) {
  ending = play_wishes(seed, wishes)
  var purses = ending.opening
  for turn in ending.turns {
    is_last = Diatom.all.all(who => purses.of(who).weight() >= purses.needle.weight())
    expect (turn.moves.needle.trick == :speck) == (is_last and purses.needle.guise == :plain)
    expect not is_last or turn.moves.needle.bid == 0
    purses = turn.purses
  }
}

test "each shell ends with what it won, and the glass that it didn't spend" (
  seed: Int,
  wishes: [Move; 12],
) {
  ending = play_wishes(seed, wishes)
  for who in Diatom.all {
    wins = ending.turns.filter(turn => turn.winner == who)
    expect ending.shells.of(who).ornaments == wins.map(turn => turn.ornament)
    expect ending.shells.of(who).grains
      == ending.opening.of(who).grains - wins.sum(turn => turn.moves.of(who).bid)
  }
}

test "a single fall's purses don't come from the bands" {
  opening = play_out(77, (_, _) => Move {}).opening
  expect Diatom.all.map(who => Int(opening.of(who).grains)) == [49, 44, 52, 60, 50]
}

test "a chosen purse is mine, and changes no whim" (seed: Int, grains: OpeningGrains) {
  game = Game(seed, grains)
  expect game.your_view().purse.grains == grains and game.whims == Game(seed).whims
}

test "choosing the purse that the seed deals changes nothing" (seed: Int) {
  expect Game(seed, Game(seed).your_view().purse.grains) == Game(seed)
}

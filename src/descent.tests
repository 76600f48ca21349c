import ./purse { Trick }

const passes = Each.by(_ => Move {})

fn dealt(seed: Int) -> Descent {
  var rng = random.new(seed)
  Descent.deal(edit rng)
}

fn dealt_with(grains: Each<Grains>) -> Descent {
  Descent { ..dealt(1), opening: Each.by(who => Purse { grains: grains.of(who) }) }
}

const stores: Each<Grains> = Each { you: 50, pillbox: 58, needle: 41, ribbon: 50, moon: 47 }

test "a deal has twelve different ornaments, and purses of 40 to 60 grains" (seed: Int) {
  descent = dealt(seed)
  expect Set.of(descent.lots.map(lot => lot.ornament)).size == 12
  expect Diatom.all.all(who => 40 <= descent.view(who).purse.grains <= 60)
}

test "each ornament is glimpsed one depth before it's offered, down to the seabed" {
  var descent = dealt(1), offers = List<Offer>()
  while descent.offer() is some(offer) {
    offers.push(offer)
    descent.play(passes)
  }

  expect offers.size == 12 and offers[11].next is none
  for at in 0..11 { expect offers[at].next == offers[at + 1].ornament }
}

test "the winner gets the ornament, and rises" {
  var descent = dealt_with(stores)
  expect descent.view(:you).latest().bearings.pillbox == :well_below
  descent.play(Each { ..passes, you: Move { bid: 9 }, pillbox: Move { bid: 10 } })

  seen = descent.view(:you)
  expect seen.shell(:pillbox) == [descent.lots[0].ornament] and seen.shell(:you).is_empty()
  expect seen.purse.grains == 50
  expect seen.latest().bearings.pillbox == :just_above
}

test "a rival can't tell oil from a small purse, until it wears off" {
  var rich = dealt_with(stores), poor = dealt_with(stores)
  rich.play(Each { ..passes, you: Move { bid: 1, trick: :oil } })
  poor.play(Each { ..passes, you: Move { bid: 13 } })
  expect rich.view(:ribbon) == poor.view(:ribbon)

  for _ in 0..2 {
    rich.play(passes)
    poor.play(passes)
  }

  expect rich.view(:ribbon).latest().bearings.you == :just_above
  expect poor.view(:ribbon).latest().bearings.you == :well_above
}

test "a speck wins a tie only once it has been seen" {
  var descent = dealt_with(stores)
  tie = Each { ..passes, you: Move { bid: 1 }, pillbox: Move { bid: 1 } }
  descent.play(Each { ..tie, you: Move { bid: 1, trick: :speck } })
  descent.play(tie)
  expect descent.turns.map(turn => turn.winner) == [Diatom.pillbox, Diatom.you]
}

test "the ending is kept back until the last auction is over" {
  var descent = dealt(1)
  for _ in 0..12 {
    expect descent.ending() is none
    descent.play(passes)
  }

  expect descent.ending() is not none
}

test "from deal to deal, anyone can win a dead heat" {
  winners = Set.of(List.filled_by(50, seed => {
    var descent = Descent { ..dealt(seed), opening: Each.by(_ => Purse { grains: 50 }) }
    descent.play(Each.by(_ => Move { bid: 1 }))
    descent.turns[0].winner else panic("everyone bid")
  }))

  expect winners.size == 5
}

// The model keeps plain numbers, and works out each trick from how long ago it was taken.
test "sinking follows true weight plus any trick" (seed: Int, wishes: [Each<Move>; 12]) {
  var descent = dealt(seed)
  var grains = Diatom.all.map(who => Int(descent.view(who).purse.grains))
  var tricks = Diatom.all.map(_ => (-3, Trick.oil))
  for depth, wish in wishes {
    moves = Each.by(who => {
      is_ready = depth - tricks[Int(who)].0 >= 3
      Move {
        bid: wish.of(who).bid % (grains[Int(who)] + 1),
        trick: if is_ready { wish.of(who).trick } else { none },
      }
    })

    descent.play(moves)
    if descent.view(:you).sales[depth].winner is some(won) { grains[Int(won)] -= moves.of(won).bid }
    for who in Diatom.all {
      if moves.of(who).trick is some(trick) { tricks[Int(who)] = (depth, trick) }
    }

    weights = Each.by(who => {
      (taken_at, trick) = tricks[Int(who)]
      strength = max(12 - 6 * (depth - taken_at), 0)
      grains[Int(who)] + if trick == :oil { -strength } else { strength }
    })

    for who in Diatom.all {
      seen = descent.view(who).latest()
      expect seen.own_weight == weights.of(who)
      expect seen.bearings == Each.by(other => bearing(weights.of(who), weights.of(other)))
    }
  }
}

// Who wins the first auction with these purses and bids, on each of many seeds.
fn first_winners(grains: Each<Grains>, bids: Each<Grains>) -> List<Diatom?> {
  List.filled_by(3000, seed => {
    var descent = Descent {
      ..dealt(seed),
      opening: Each.by(who => Purse { grains: grains.of(who) }),
    }

    descent.play(Each.by(who => Move { bid: bids.of(who) }))
    descent.turns[0].winner
  })
}

// Whether `who` won one in `share`, to within 3 in a hundred.
fn has_share(winners: [Diatom?], who: Diatom, share: Int) -> Bool {
  100 * (winners.count(won => won == who) - winners.size / share).abs() <= 3 * winners.size
}

test "a dead heat with Ribbon is even odds, and nobody who is lighter or bid less has a chance" {
  winners = first_winners(
    Each { you: 50, pillbox: 50, needle: 49, ribbon: 50, moon: 60 },
    Each { you: 17, pillbox: 0, needle: 17, ribbon: 17, moon: 16 },
  )

  expect winners.all(won => won == :you or won == :ribbon)
  expect has_share(winners, :you, 2)
}

test "everyone in a dead heat has the same chance, whoever and however many they are" {
  bids = Each.by(_ => Grains(each(16, 17)))
  tied = Diatom.all.filter(who => Diatom.all.all(other => bids.of(other) <= bids.of(who)))
  winners = first_winners(Each.by(_ => Grains(50)), bids)
  for who in tied { expect has_share(winners, who, tied.size) }
}

test "a chosen purse changes no other purse, ornament or current" (
  seed: Int,
  grains: OpeningGrains,
) {
  var rng = random.new(seed), expected = dealt(seed)
  expected.opening.you.grains = grains
  expect Descent.deal(edit rng, grains) == expected
}

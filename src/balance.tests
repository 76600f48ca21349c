// Plays many games with simple strategies, to check that the game rewards what it's about.
import ./diatoms { Diatom, Each }
import ./game { Game }
import ./judging { is_chosen }
import ./purse { Grains, Move, Trick, most_grains }
import ./reckoning { expected_bid, longing, patient_guesses, worth }
import ./view { Offer, View }

const game_count = 3000

fn wins(player: fn(View, Offer) -> Move) -> Each<Int> {
  var counts = Diatom.all.map(_ => 0)
  for seed in 0..game_count {
    var game = Game.new(seed)
    while game.offer() is some(offer) { game.play(player(game.your_view(), offer)) }
    ending = game.ending() else panic("the game is over")
    for who in Diatom.all {
      if is_chosen(ending.shells, who) { counts[Int(who)] += 1 }
    }
  }

  Each.by(who => counts[Int(who)])
}

// Goes by its own shell, and never looks at the water.
fn blind(seen: View, offer: Offer) -> Move {
  if offer.next is none { return Move { bid: seen.purse.grains } }
  most = match longing(seen.shell(:you), offer.ornament) {
    :idle => 12
    :curious => 16
    :keen => 21
    :smitten => most_grains
  }

  Move { bid: min(most, seen.purse.grains) }
}

// Bids less than that when the others seem unable to match it.
fn watcher(seen: View, offer: Offer) -> Move {
  enough = expected_bid(seen, offer.ornament, patient_guesses(seen)) + 4
  Move { bid: min(blind(seen, offer).bid, enough) }
}

// Also takes a trick just before an ornament that it wants.
fn bluffer(seen: View, offer: Offer, trick: Trick) -> Move {
  move = watcher(seen, offer)
  wants_next = offer.next is some(next) and longing(seen.shell(:you), next) is :keen | :smitten
  if wants_next and seen.purse.can_trick() { Move { ..move, trick } } else { move }
}

test "watching pays, and bluffing pays more" {
  set_time_limit(120s)
  by_watching = wins(watcher).you
  expect by_watching > wins(blind).you
  for trick in Trick.all {
    expect wins((seen, offer) => bluffer(seen, offer, trick)).you > by_watching
  }
}

test "no fixed bid does as well as watching" {
  set_time_limit(120s)
  by_watching = wins(watcher).you
  for bid in 11..=21 {
    expect wins((seen, _) => Move { bid: min(bid, seen.purse.grains) }).you < by_watching
  }
}

test "against a fair player, everyone wins between 15 and 30 games in a hundred" {
  set_time_limit(120s)
  counts = wins(watcher)
  for who in Diatom.all {
    expect 15 * game_count <= 100 * counts.of(who) <= 30 * game_count
  }
}

test "watching wins 4 more games in a hundred than bidding 16, 18, everything or 14" {
  set_time_limit(120s)
  by_rote = wins((seen, offer) => {
    wish = match longing(seen.shell(:you), offer.ornament) {
      _ if offer.next is none => most_grains
      :idle => 14
      :curious => 16
      :keen => 18
      :smitten => most_grains
    }

    Move { bid: min(wish, seen.purse.grains) }
  })

  expect 100 * (wins(watcher).you - by_rote.you) >= 4 * game_count
}

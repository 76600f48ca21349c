import /src/test_helpers/sample_ornaments { fan_of_ribs, rim_of_beads, rim_of_pores, rim_of_spines }
import /src/test_helpers/sample_views { add_sale, opening_view }

// Bids 19 when it foresees 18, and about a grain more for each grain more.
const outbidding = Rules { rows: [[1900, 0, 0, 714, 0, 0, 0, 0, 0, 0, 0, 0, 0, 0, 0]; 8] }

test "the simple player bids 16, 18, everything or 14" {
  var seen = opening_view(:you, 50, :level)
  offer = Offer { ornament: rim_of_pores, next: fan_of_ribs }
  expect simple_bid(seen, offer) == 16
  add_sale(edit seen, rim_of_spines, :you, :level)
  expect simple_bid(seen, offer) == 18
  add_sale(edit seen, rim_of_beads, :you, :level)
  expect simple_bid(seen, offer) == 50
  expect simple_bid(seen, Offer { ornament: fan_of_ribs, next: rim_of_pores }) == 14
  expect simple_bid(seen, Offer { ornament: fan_of_ribs, next: none }) == 50
}

test "only the bluffer takes a trick" (seed: Int, sight: Sight, bid: Grains) {
  for player in [Player.fixed(bid), :simple, :honest(sight, outbidding)] {
    expect play(player, seed).turns.all(turn => turn.moves.you.trick is none)
  }
}

test "a watcher bids more against rivals who float lower, and the blind player doesn't" {
  sight = each(Sight.all)
  offer = Offer { ornament: rim_of_pores, next: fan_of_ribs }
  bids = [purse.Bearing.well_above, :well_below].map(place => {
    seen = opening_view(:you, 50, place)
    notes = Notebook(sight, seen)
    outbidding.bid(seen, offer, notes, highest_bid(notes.forecast(offer)))
  })

  expect if sight == :blind { bids[0] == bids[1] } else { bids[0] < bids[1] }
}

test "every game has a winner, and it's never a player who only passes" {
  counts = wins(:fixed(0), 0, 50)
  expect counts.you == 0 and Diatom.all.sum(who => counts.of(who)) >= 50
}

test "a player takes all five falls of a season, and never wins one by passing" {
  season = play_season(:fixed(14), 7)
  expect season.scores().size == 5 and season.steps[0] == :move(Move { bid: 14 })
  expect season_wins(:fixed(0), 20) == 0 and season_wins(:simple, 50) > 0
}

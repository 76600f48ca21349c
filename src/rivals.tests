import ./purse { Bearing, Purse }
import ./test_helpers/sample_ornaments { fan_of_ribs, rim_of_beads, rim_of_pores, rim_of_spines }
import ./test_helpers/sample_views { add_sale, opening_view }

fn offer_of(ornament: Ornament) -> Offer { Offer { ornament, next: fan_of_ribs } }

test "Old Pillbox takes oil when he glimpses a match, and then bids big" {
  var view = opening_view(:pillbox, 40, :level)
  add_sale(edit view, rim_of_spines, :pillbox, :level)
  expect choose(view, Offer { ornament: fan_of_ribs, next: rim_of_pores }, 0)
    == Move { bid: 3, trick: :oil }

  // Without the oil, even a match gets only a small bid, however rich he is.
  expect choose(View { ..view, purse: Purse { grains: 60 } }, offer_of(rim_of_pores), 1)
    == Move { bid: 16 }
  view.purse.guise = :fresh(:oil)
  expect choose(view, offer_of(rim_of_pores), 0) == Move { bid: 18 }
}

test "Needle clings to a speck when she's last, even jointly" {
  var view = opening_view(:needle, 40, each(Bearing.level, Bearing.well_below))
  expect choose(view, offer_of(rim_of_pores), 0) == Move { trick: :speck }
  view.purse.guise = :fading(:speck)
  expect choose(view, offer_of(rim_of_pores), 0) == Move {}
}

test "Needle bids again once someone is above her" {
  var view = opening_view(:needle, 40, :well_below)
  add_sale(edit view, fan_of_ribs, none, :just_above)
  expect choose(view, offer_of(rim_of_pores), 0) == Move { bid: 2 }
}

test "seeming rich frightens Ribbon away from your set" {
  var view = opening_view(:ribbon, 40, :level)
  add_sale(edit view, rim_of_spines, :you, :just_below)
  expect choose(view, offer_of(rim_of_pores), 0) == Move { bid: 2 }
  add_sale(edit view, fan_of_ribs, none, :well_below)
  expect choose(view, offer_of(rim_of_pores), 0) == Move {}
}

test "seeming poor lowers the bid of a rival who wants the same ornament" {
  var view = opening_view(:ribbon, 40, :level)
  add_sale(edit view, rim_of_spines, :you, :level)
  add_sale(edit view, rim_of_beads, :ribbon, :level)
  var fooled = copy view
  add_sale(edit view, fan_of_ribs, none, :level)
  add_sale(edit fooled, fan_of_ribs, none, :well_above)
  expect choose(view, offer_of(rim_of_pores), 0).bid == 16
  expect choose(fooled, offer_of(rim_of_pores), 0).bid == 14
}

test "a rival outbids what it expects when that takes just what the ornament is worth" {
  // The pair is worth 16 to Ribbon, and she thinks that it's worth 15 to the player.
  var view = opening_view(:ribbon, 43, :level)
  add_sale(edit view, rim_of_spines, :you, :just_above)
  add_sale(edit view, rim_of_beads, :ribbon, :just_above)
  expect choose(view, offer_of(rim_of_pores), 0) == Move { bid: 16 }
}

test "a rival with one grain bids it when everyone else seems to have none" {
  view = opening_view(each(Diatom.you.companions()), 1, :just_above)
  expect choose(view, offer_of(rim_of_pores), 0) == Move { bid: 1 }
}

test "Little Moon pays to spoil a set of three, and hides the cost" {
  var view = opening_view(:moon, 50, :level)
  add_sale(edit view, fan_of_ribs, :moon, :level)
  expect choose(view, offer_of(rim_of_pores), 0) == Move { bid: 6 }
  add_sale(edit view, rim_of_spines, :you, :level)
  add_sale(edit view, rim_of_beads, :you, :level)
  expect choose(view, offer_of(rim_of_pores), 0) == Move { bid: 21, trick: :speck }
}

test "oil lowers every rival's bid but Little Moon's" {
  who = each(Diatom.you.companions())

  // The player is the only one with glass to fear, and wants the ornament as the rival does.
  var honest = opening_view(who, 24, :far_above)
  add_sale(edit honest, rim_of_spines, :you, :level)
  add_sale(edit honest, rim_of_beads, who, :level)
  var oiled = copy honest
  add_sale(edit honest, fan_of_ribs, none, :level)
  add_sale(edit oiled, fan_of_ribs, none, :well_above)

  saved =
    choose(honest, offer_of(rim_of_pores), 0).bid - choose(oiled, offer_of(rim_of_pores), 0).bid
  expect if who == :moon { saved == 0 } else { saved > 0 }
}

test "at any depth, a rival bids unless a habit says not to" {
  who = each(Diatom.you.companions())
  var view = opening_view(who, 40, :far_below)
  view.opening.bearings.you = :just_above
  for least in [1, 2, 3, 5, 6, 8, 9, 12, 13, 16, 16, 16] {
    expect choose(view, offer_of(rim_of_pores), 0).bid >= least
    add_sale(edit view, fan_of_ribs, none, :just_above)
  }
}

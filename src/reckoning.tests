import ./test_helpers/sample_ornaments { fan_of_ribs, rim_of_beads, rim_of_pores, rim_of_spines }
import ./test_helpers/sample_views { add_sale, opening_view }

test "longing grows with the set that an ornament would make" {
  expect longing([], rim_of_pores) == :curious
  expect longing([rim_of_spines], rim_of_pores) == :keen
  expect longing([rim_of_spines, rim_of_beads], rim_of_pores) == :smitten
  expect longing([rim_of_spines, rim_of_beads], fan_of_ribs) == :idle

  rim_of_ribs = Ornament { shape: :rim, stuff: :ribs }
  expect longing([rim_of_spines, rim_of_beads, rim_of_pores], rim_of_ribs) == :smitten
}

test "anything is worth the whole purse at the last depth" {
  var view = opening_view(:moon, 50, :level)
  expect worth(view, :idle, 50) == 5
  for _ in 0..11 { add_sale(edit view, fan_of_ribs, none, :level) }
  expect worth(view, each(Longing.all), 50) == 50
}

test "ten more grains in the purse make anything worth at least three more" {
  wanted = each(Longing.all)
  var view = opening_view(:moon, 50, :level)
  for _ in 0..depth_count {
    expect worth(view, wanted, 50) >= worth(view, wanted, 40) + 3
    add_sale(edit view, fan_of_ribs, none, :level)
  }
}

test "oil fools a trusting rival, but not a patient one" {
  var view = opening_view(:moon, 50, :level)
  add_sale(edit view, fan_of_ribs, none, :well_above)
  expect trusting_guesses(view).you == 40
  expect patient_guesses(view).you == 50
}

test "a patient rival starts afresh when someone wins, and sees through a trick in time" {
  var view = opening_view(:moon, 50, :level)
  add_sale(edit view, fan_of_ribs, :you, :far_above)
  expect patient_guesses(view).you == 28
  for _ in 0..2 { add_sale(edit view, fan_of_ribs, none, :well_above) }
  expect patient_guesses(view).you == 40
}

test "less is expected from a keen bidder who seems poor" {
  var view = opening_view(:moon, 50, :level)
  add_sale(edit view, rim_of_spines, :you, :level)
  expect expected_bid(view, rim_of_pores, trusting_guesses(view)) == 20
  add_sale(edit view, fan_of_ribs, none, :well_above)
  expect expected_bid(view, rim_of_pores, trusting_guesses(view)) == 15
}

test "a patient rival believes the middle sighting, whoever else has won meanwhile" {
  var view = opening_view(:moon, 50, :just_above)
  add_sale(edit view, fan_of_ribs, :ribbon, :well_above)
  add_sale(edit view, rim_of_pores, :moon, :level)
  expect patient_guesses(view).you == 47
}

test "the bid that's expected is the highest of the others', and never one's own" {
  (who, rich) = (each(Diatom.all), each(Diatom.all))
  guesses = Each.by(other => Grains(if other == rich { 50 } else { 5 }))
  expected = expected_bid(opening_view(who, 50, :level), rim_of_pores, guesses)
  expect expected == if rich == who { 1 } else { 7 }
}

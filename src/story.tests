import ./diatoms { Each }
import ./test_helpers/sample_ornaments {
  fan_of_ribs, rim_of_beads, rim_of_pores, rim_of_spines, star_of_pores,
}
import ./test_helpers/sample_views { add_sale, opening_view }

test "an offering says whose set it would enlarge" {
  var view = opening_view(:you, 50, :level)
  add_sale(edit view, rim_of_spines, :needle, :level)
  expect offering(view, Offer { ornament: rim_of_pores, next: fan_of_ribs }) == """
    ~ 20 meters down (2 of 12) ~
    Red is the first color to leave. Nobody sees it go.

    Here is a rim of pores, a ring of windows for a round house. It would make a
    pair for Needle.
    Farther down glimmers a fan of ribs.
    """

  add_sale(edit view, rim_of_beads, :needle, :level)
  add_sale(edit view, star_of_pores, :you, :level)
  expect matches(view, rim_of_pores)
    == " It would make a set of three for Needle, or a pair for you."

  add_sale(edit view, Ornament { shape: :rim, stuff: :ribs }, :needle, :level)
  expect matches(view, rim_of_pores)
    == " It would make a set of four for Needle, or a pair for you."
}

test "companions are told from the highest to the lowest" {
  earlier = opening_view(:you, 50, :well_below).latest()
  now = Sighting {
    ..earlier,
    bearings: Each { ..earlier.bearings, needle: :far_above, moon: :level },
  }

  expect positions(now, earlier, 6) == """
    Needle drifts far above you, dust on the last of the blue.
    Little Moon hangs level with you, grain for grain.
    Old Pillbox and Ribbon still turn well below you.
    """
}

test "you are told what you paid, and what your trick is doing" {
  before = opening_view(:you, 50, :level)
  var after = View { ..before, purse: Purse { grains: 49, guise: :fresh(:oil) } }
  add_sale(edit after, fan_of_ribs, :you, :level)
  expect aftermath(before, after).starts_with("""
    The fan of ribs is yours, for 1 grain. It fits as if it had grown there. You
    draw in a drop of oil, and grow light.

    Old Pillbox, Needle
    """)
  expect prompt(after.purse) == "You have 49 grains. The oil holds you up. Your bid?"
}

test "a rival's win, or no sale, is told without a price" {
  before = opening_view(:you, 50, :level)
  (winner, line) = each(
    (some(Diatom.ribbon), "The fan of ribs goes to Ribbon, who apologizes to everyone."),
    (none, "Nobody bids. The fan of ribs turns over once, and is gone."),
  )
  var after = copy before
  add_sale(edit after, fan_of_ribs, winner, :level)
  expect aftermath(before, after).lines()[0] == line
}

test "four companions far below you aren't one spark" {
  expect positions(opening_view(:you, 10, :far_below).latest(), none, 1) == """
    Old Pillbox, Needle, Ribbon and Little Moon hang far below you, sparks in the
    deep.
    """
}

// What is said after the place, when this many companions have newly come there.
fn flourish_for(count: Int, bearing: Bearing, depth: Size) -> Text {
  elsewhere: Bearing = if bearing == :level { :far_above } else { :level }
  earlier = opening_view(:you, 30, elsewhere).latest()
  bearings = Each.by(who => if 1 <= Int(who) <= count { bearing } else { earlier.bearings.of(who) })
  told = positions(Sighting { ..earlier, bearings }, earlier, depth).replace("\n", " ")
  (_, some(rest)) = told.cut_text(" you, ") else panic("a change gets a flourish")
  Text(rest.cut('.').0)
}

// "A little" counts nothing.
fn is_singular(flourish: Str) -> Bool {
  flourish.replace("a little", "").words().any(word => word is "a" | "an" | "one" | "it" | "its")
}

test "one companion may be called a thing, but several never are" {
  (count, bearing, depth) = (each(2..=4), each(Bearing.all), each(0..=depth_count))
  (alone, several) = (flourish_for(1, bearing, depth), flourish_for(count, bearing, depth))
  expect not is_singular(several)
  expect (alone != several) == is_singular(alone)
}

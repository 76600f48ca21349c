import ./descent { Turn }
import ./diatoms { Each }
import ./judging { Shell }
import ./purse { Purse }
import ./test_helpers/sample_ornaments { fan_of_ribs, rim_of_pores }
import ./test_helpers/sample_views { add_sale, opening_view }

fn after_two_sales() -> View {
  var view = opening_view(:you, 50, :just_below)
  view.opening.bearings.moon = :level
  add_sale(edit view, rim_of_pores, :needle, :level)
  add_sale(edit view, fan_of_ribs, :needle, :level)
  view.sales[1].sighting.bearings.needle = :far_above
  view
}

test "the shells are listed" {
  expect shells(after_two_sales()) == """
    You: nothing yet.
    Old Pillbox: nothing yet.
    Needle: a rim of pores and a fan of ribs.
    Ribbon: nothing yet.
    Little Moon: nothing yet.
    """
}

test "the sightings are charted" {
  expect sightings(after_two_sales()) == """
    Depth   Your weight   Old Pillbox   Needle       Ribbon       Little Moon
    start   50            just below    just below   just below   level
    1       50            just below   *just below   just below   level
    2       50            just below   *far above    just below   level
    A star marks each winner. Your weight includes your trick.
    """
}

test "on the seabed, every bid and trick is told" {
  opening = Each.by(who => Purse { grains: 40 + Int(who) })
  purses = Each { ..opening, you: Purse { grains: 31 } }
  moves = Each {
    ..Each.by(_ => Move {}),
    you: Move { bid: 9 },
    pillbox: Move { bid: 8, trick: :oil },
  }

  ending = Ending {
    opening,
    turns: [Turn { ornament: fan_of_ribs, moves, winner: :you, purses }],
    shells: Each.by(who => Shell { ornaments: [], grains: purses.of(who).grains }),
  }

  expect confessions(ending).ends_with("""
    Depth   You   Old Pillbox   Needle   Ribbon   Little Moon
    purse   40    41            42       43       44
    1      *9     8 oil         pass     pass     pass
    left    31    41            42       43       44
    A star marks each winning bid.
    """)
}

import ./test_helpers/sample_scores { pair, scores_where, season_of, three }
import ./test_helpers/text { squeezed }

test "everyone is told what they earned, and why" {
  expect earnings(scores_where(ribbon: pair)) == """
    You earn 2 points: 2 for outdoing Old Pillbox and Little Moon, who began
    richer.
    Old Pillbox earns 0 points: no ring, and no richer companion outdone.
    Needle earns 7 points: 5 for the ring, and 2 for outdoing Ribbon and Little
    Moon, who began richer.
    Ribbon earns 1 point: 1 for outdoing Little Moon, who began richer.
    Little Moon earns 0 points: no ring, and no richer companion outdone.
    """
  expect reasons(Score { purse: 60, has_ring: true, outdid: [], points: 5 }) == "5 for the ring"
}

test "the chart has each finished fall's purses and points, with the leader first" {
  expect chart([scores_where(ribbon: pair), scores_where(ribbon: three)]) == """
    Standings    Fall 1  Fall 2  Rings  Total
    Needle       50 +7*  50 +6*  2      13
    Ribbon       55 +1   55 +6*  1      7
    You          42 +2   42 +2   0      4
    Old Pillbox  45 +0   45 +0   0      0
    Little Moon  59 +0   59 +0   0      0
    Each fall has the opening purse, and then the points. A star marks a ring.
    """
}

test "before any fall has ended, nobody has anything" {
  expect chart([]).starts_with("Standings    Rings  Total\nYou          0      0\n")
  expect chart([]).ends_with("\nNo fall has ended yet.")
}

test "the closing scene names the winner, and says if the rings decided" {
  (fourth, fifth, verdict): (scoring.Points, scoring.Points, Str) = each(
    (4, 0, "You win the season, with 12 points and 2 rings. She copies"),
    (4, 2, "Needle wins the season, with 13 points and 1 ring. She puts"),
    (5, 0, "You and Needle share the season, with 12 points and 2 rings each. She cop"),
    (4, 1, "The best totals are equal, so the rings decide. You win the season, with"),
  )
  scene = closing_scene(season_of([5, 5, 2, 0, 0], [0, 0, 7, fourth, fifth]))
  expect squeezed(scene).contains("what it was given. {verdict}")
}

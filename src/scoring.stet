// What each fall of a season earns, and who wins the season.
import ./diatoms { Diatom, Each }
import ./judging { Shell, is_chosen, is_finer }
import ./purse { Grains }

pub const ring_points = 5

// The most is a ring, and a point for each of four companions.
pub type Points = Int where 0 <= it <= ring_points + 4

// How one diatom did in one fall. Those that it `outdid` began richer, and ended with worse shells.
pub data Score { purse: Grains, has_ring: Bool, outdid: List<Diatom>, points: Points }

pub fn score(purses: Each<Grains>, shells: Each<Shell>, who: Diatom) -> Score {
  claim result.purse == purses.of(who)
  claim result.has_ring == every other: Diatom { not is_finer(shells.of(other), shells.of(who)) }
  claim every other: Diatom {
    result.outdid.has(other) == outdoes(purses, shells, who, other)
  }

  claim result.points
    == (if result.has_ring { 5 } else { 0 })
      + Diatom.all.count(other => outdoes(purses, shells, who, other))

  has_ring = is_chosen(shells, who)
  outdid = Diatom.all.filter(other => {
    purses.of(other) > purses.of(who) and shells.of(other).merit() < shells.of(who).merit()
  })

  points = outdid.size + if has_ring { ring_points } else { 0 }
  Score { purse: purses.of(who), has_ring, outdid, points }
}

spec fn outdoes(purses: Each<Grains>, shells: Each<Shell>, who: Diatom, other: Diatom) -> Bool {
  purses.of(other) > purses.of(who) and is_finer(shells.of(who), shells.of(other))
}

// However rich it began, a chosen shell earns more than any that was passed over.
pub proof fn a_ring_earns_the_most(
  purses: Each<Grains>,
  shells: Each<Shell>,
  a: Diatom,
  b: Diatom,
) {
  require is_chosen(shells, a) and not is_chosen(shells, b)

  claim score(purses, shells, a).points > score(purses, shells, b).points
}

// What is compared over a season, from the most important to the least.
pub data Standing { points: Int, rings: Int }

Standing is Ordered

// A scorecard has a row of scores for each finished fall.
pub fn standing(scorecard: [Each<Score>], who: Diatom) -> Standing {
  claim result.points == scorecard.sum(scores => scores.of(who).points)
  claim result.rings == scorecard.count(scores => scores.of(who).has_ring)

  Standing {
    points: scorecard.sum(scores => scores.of(who).points),
    rings: scorecard.count(scores => scores.of(who).has_ring),
  }
}

// Those who are equal in points and rings win together.
pub fn wins_season(scorecard: [Each<Score>], who: Diatom) -> Bool {
  claim result == every other: Diatom {
    not is_ahead(standing(scorecard, other), standing(scorecard, who))
  }

  Diatom.all.all(other => standing(scorecard, other) <= standing(scorecard, who))
}

spec fn is_ahead(a: Standing, b: Standing) -> Bool {
  if a.points != b.points { a.points > b.points } else { a.rings > b.rings }
}

pub proof fn someone_wins(scorecard: [Each<Score>]) {
  claim wins_season(scorecard, :you)
    or wins_season(scorecard, :pillbox)
    or wins_season(scorecard, :needle)
    or wins_season(scorecard, :ribbon)
    or wins_season(scorecard, :moon)
}

// Everyone, with the leader first.
pub fn ranking(scorecard: [Each<Score>]) -> List<Diatom> {
  Diatom.all.sorted_by(who => (-standing(scorecard, who).points, -standing(scorecard, who).rings))
}

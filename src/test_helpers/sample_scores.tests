// Builds falls and their scores for other modules' tests.
import ../diatoms { Diatom, Each }
import ../judging { Shell }
import ../purse { Grains }
import ../scoring { Points, Score }
import ./sample_ornaments { fan_of_ribs, rim_of_beads, rim_of_pores, rim_of_spines }

pub const pair = Shell { ornaments: [rim_of_spines, rim_of_pores], grains: 10 }
pub const three = Shell { ornaments: [rim_of_spines, rim_of_pores, rim_of_beads], grains: 2 }

// Scores a fall in which Needle has a set of three, and you have a pair.
pub fn scores_where(ribbon: Shell) -> Each<Score> {
  purses: Each<Grains> = Each { you: 42, pillbox: 45, needle: 50, ribbon: 55, moon: 59 }
  shells = Each {
    you: pair,
    pillbox: Shell { ornaments: [fan_of_ribs], grains: 30 },
    needle: three,
    ribbon,
    moon: Shell { ornaments: [fan_of_ribs, rim_of_beads], grains: 30 },
  }

  Each.by(who => scoring.score(purses, shells, who))
}

// A season in which just you and Needle earn anything. Five points or more include a ring.
pub fn season_of(yours: [Points; 5], needles: [Points; 5]) -> List<Each<Score>> {
  List.filled_by(5, at => Each.by(who => {
    points: Points = if who == :you { yours[at] } else if who == :needle { needles[at] } else { 0 }
    Score { purse: 40 + 5 * ((at + Int(who)) % 5), has_ring: points >= 5, outdid: [], points }
  }))
}

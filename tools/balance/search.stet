// Looks for the rules that win most often, by an evolution strategy: it nudges every weight at
// random, plays the same seeds with the nudge and with its opposite, and moves toward the better.
import parallel
import random
import /src/judging { is_chosen }
import ./notebook { Sight }
import ./players { Rules, cue_count, play }

// The seeds below this one are kept for measuring.
const first_tuning_seed = 10_000_000

const nudges_per_round = 1024
const games_per_nudge = 4

const zeros = Rules { rows: [[0; cue_count]; 8] }

// Bids a little over the price that it foresees, up to 12, 18, 24 or 45 grains by its longing.
pub fn first_guess() -> Rules {
  var rows = [[0; cue_count]; 8]
  for at, most in [12, 18, 24, 45] {
    rows[2 * at][0] = 100 * most
    rows[2 * at + 1][0] = 2000
    rows[2 * at + 1][3] = 600
  }

  Rules { rows }
}

// The nudges and the steps both shrink from round to round.
pub fn improved(start: Rules, sight: Sight, rounds: Int) -> Rules {
  var rules = start
  for round in 0..rounds {
    reach = 15 + 20 * (rounds - round) / rounds
    stride = 20 + 280 * (rounds - round) / rounds
    first = round * nudges_per_round
    gains = parallel.filled_by(nudges_per_round, at => {
      first_seed = first_tuning_seed + (first + at) * games_per_nudge
      gain(rules, moved(zeros, nudge(first + at), reach, 1), sight, first_seed, games_per_nudge)
    })

    var pull = zeros
    for at, won in gains { pull = moved(pull, nudge(first + at), won, 1) }
    rules = moved(rules, pull, stride, nudges_per_round)
  }

  rules
}

// How many more of these games are won with this change than with its opposite.
fn gain(rules: Rules, change: Rules, sight: Sight, first_seed: Int, game_count: Size) -> Int {
  var more = 0
  for sign in [1, -1] {
    nudged = moved(rules, change, sign, 1)
    for seed in first_seed..first_seed + game_count {
      if is_chosen(play(:honest(sight, nudged), seed).shells, :you) { more += sign }
    }
  }

  more
}

// Has 1 or -1 for each weight.
fn nudge(number: Int) -> Rules {
  var rng = random.stream(0, number), rows = [[0; cue_count]; 8]
  for edit row in rows {
    for edit weight in row { weight = 2 * rng.below(2) - 1 }
  }

  Rules { rows }
}

// Adds `direction`, scaled by `times / over`.
fn moved(rules: Rules, direction: Rules, times: Int, over: Int) -> Rules {
  var rows = rules.rows
  for row in 0..rows.size {
    for at in 0..cue_count {
      rows[row][at] += (2 * direction.rows[row][at] * times + over).floor_div(2 * over)
    }
  }

  Rules { rows }
}

// The players by which the game's balance is measured. Each is given only what a person is shown.
import parallel
import /src/diatoms { Diatom, Each }
import /src/descent { Ending }
import /src/game { Game }
import /src/judging { is_chosen }
import /src/ornaments { Ornament, Theme, finest_set_size, set_size }
import /src/purse { Grains, Move, Trick }
import /src/reckoning { longing }
import /src/scoring { wins_season }
import /src/season { Season }
import /src/view { Offer, View }
import ./notebook { Notebook, Sight, highest_bid }

pub const cue_count = 15

// A way of bidding. For each Longing it has two rows of weights for the cues, in hundredths of a
// grain, and the bid is the lesser of their two sums. So one row can say what an ornament is worth,
// and the other what it takes to win it.
pub data Rules { rows: [[Int; cue_count]; 8] }

pub type Player =
  | fixed(Grains)  // always bids this, or all that's left
  | simple         // bids 16 for a first ornament, 18 for a pair, everything for more, or else 14
  | honest(Sight, Rules)
  | bluffer(Trick, Rules)  // watches patiently, and takes the trick on glimpsing a match

// Of the games on these seeds, how many each diatom wins, alone or not.
pub fn wins(player: Player, first_seed: Int, game_count: Size) -> Each<Int> {
  verdicts = parallel.filled_by(game_count, at => {
    shells = play(player, first_seed + at).shells
    Each.by(who => is_chosen(shells, who))
  })

  Each.by(who => verdicts.count(verdict => verdict.of(who)))
}

// Of the seasons on the seeds from 0, how many the player wins, alone or not.
pub fn season_wins(player: Player, season_count: Size) -> Int {
  verdicts = parallel.filled_by(season_count, seed => {
    wins_season(play_season(player, seed).scores(), :you)
  })

  verdicts.count(has_won => has_won)
}

// The player takes each fall as it would a single one, and learns nothing from earlier deals.
fn play_season(player: Player, seed: Int) -> Season {
  var season = Season(seed)
  while season.phase() != :over {
    {
      if season.phase() == :waiting { season.play(:next) }
      for turn in play_out(player, season.game()).turns { season.play(:move(turn.moves.you)) }
    } catch _ {
      panic("a player keeps to the rules")
    }
  }

  season
}

pub fn play(player: Player, seed: Int) -> Ending { play_out(player, Game(seed)) }

fn play_out(player: Player, take game: Game) -> Ending {
  match player {
    :fixed(bid) => play_by_rote(edit game, (_, _) => bid)
    :simple => play_by_rote(edit game, simple_bid)
    :honest(sight, rules) => play_by_rules(edit game, sight, rules, none)
    :bluffer(trick, rules) => play_by_rules(edit game, :patient, rules, trick)
  }

  game.ending() else panic("the game is over")
}

fn make(edit game: Game, move: Move) {
  game.play(move) catch _ { panic("a player keeps to the rules") }
}

fn play_by_rote(edit game: Game, wish: fn(View, Offer) -> Grains) {
  while game.offer() is some(offer) {
    seen = game.your_view()
    make(edit game, Move { bid: min(wish(seen, offer), seen.purse.grains) })
  }
}

fn simple_bid(seen: View, offer: Offer) -> Grains {
  if offer.next is none { return seen.purse.grains }
  match longing(seen.shell(:you), offer.ornament) {
    :idle => 14
    :curious => 16
    :keen => 18
    :smitten => seen.purse.grains
  }
}

fn play_by_rules(edit game: Game, sight: Sight, rules: Rules, bluff: Trick?) {
  var seen = game.your_view(), notes = Notebook(sight, seen)
  while game.offer() is some(offer) {
    foreseen = notes.forecast(offer)
    bid = rules.bid(seen, offer, notes, highest_bid(foreseen))
    is_time =
      seen.purse.can_trick() and offer.next is some(next) and is_match(seen.shell(:you), next)
    make(edit game, Move { bid, trick: if is_time { bluff } else { none } })
    seen = game.your_view()
    notes.record(foreseen, bid, seen)
  }
}

fn Rules.bid(self, seen: View, offer: Offer, notes: Notebook, price: Grains) -> Grains {
  next = offer.next else return seen.purse.grains
  facts = cues(seen, offer.ornament, next, notes, price)
  row = 2 * Int(longing(seen.shell(:you), offer.ornament))
  lesser = min(weighed(facts, @rows[row]), weighed(facts, @rows[row + 1]))
  ((lesser + 5000) / 10_000).clamp(0, seen.purse.grains)
}

fn weighed(facts: [Int; cue_count], weights: [Int; cue_count]) -> Int {
  var sum = 0
  for at, fact in facts { sum += fact * weights[at] }
  sum
}

// What a bid may go by. Each is scaled to run from about -100 to 100, so that one size of step
// suits them all in the search.
fn cues(
  seen: View,
  ornament: Ornament,
  next: Ornament,
  notes: Notebook,
  price: Grains,
) -> [Int; cue_count] {
  depth = seen.sales.size
  own = seen.shell(:you)
  adorned = own + [ornament]
  others = Diatom.you.companions()
  shells = others.map(who => seen.shell(who))
  longings = shells.map(shell => longing(shell, ornament))
  richest =
    others.map(who => notes.estimates.of(who).purse().grains).max() else panic("there are rivals")
  [
    100,
    8 * (seen.purse.grains - 35),
    33 * (depth - 5),
    14 * (price - 18),
    flag(is_match(adorned, next) and longing(adorned, next) != longing(own, next)),
    flag(is_match(own, next)),
    flag(longings.has(:smitten)),
    flag(shells.any(shell => finest_set_size(shell) >= 3)),
    66 * (matches_to_come(seen, adorned, ornament) - 2),
    100 * own.size - 150,
    flag(longings.has(:keen)),
    75 * (shells.count(shell => shell.is_empty()) - 2),
    10 * (richest - 45),
    100 * max(depth - 8, 0),
    100 * max(finest_set_size(own) - 1, 0),
  ]
}

fn flag(is_so: Bool) -> Int {
  if is_so { 150 } else { -50 }
}

fn is_match(shell: [Ornament], ornament: Ornament) -> Bool {
  longing(shell, ornament) is :keen | :smitten
}

// How many ornaments that haven't been offered would enlarge a finest set that has this one in it.
fn matches_to_come(seen: View, adorned: [Ornament], ornament: Ornament) -> Int {
  [Theme.shape(ornament.shape), Theme.stuff(ornament.stuff)].sum(theme => {
    is_finest = set_size(adorned, theme) == finest_set_size(adorned)
    if is_finest { 3 - seen.sales.count(sale => sale.ornament.fits(theme)) } else { 0 }
  })
}

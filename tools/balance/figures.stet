// Measures how often each kind of player wins, against the figures in NOTES.md.
import /src/diatoms { Diatom }
import /src/purse { Grains, Trick }
import ./found
import ./players { Player, season_wins, wins }

// The seeds from 0, which the search never plays.
const game_count = 20_000
const one_in_a_hundred = game_count / 100
const season_count = 4000

// Prints the rates, and returns whether every figure is met.
pub fn measure(fixed_bids: [Grains]) -> Bool {
  fixed = fixed_bids.map(bid => your_wins(:fixed(bid)))
  best_at = fixed.find_max_by(count => count) else panic("there are bids")
  blind = [
    shown("always bidding {fixed_bids[best_at]}, the best fixed bid", fixed[best_at]),
    shown("bidding 16, 18, everything or 14", your_wins(:simple)),
    shown("the best blind rules", your_wins(:honest(:blind, found.blind))),
  ].max() else panic("there are blind players")

  trusting = shown("the trusting watcher", your_wins(:honest(:trusting, found.watching)))
  watched = wins(:honest(:patient, found.watching), 0, game_count)
  patient = shown("the patient watcher", watched.you)
  rivals = Diatom.you.companions().map(who => shown("  {who.name}, against it", watched.of(who)))
  bluffing = Trick.all.map(trick => {
    shown("the patient watcher with {trick.name}", your_wins(:bluffer(trick, found.watching)))
  })

  patient_seasons = seasons("the patient watcher", :honest(:patient, found.watching))
  other_seasons = [
    seasons("the trusting watcher", :honest(:trusting, found.watching)),
    seasons("the best blind rules", :honest(:blind, found.blind)),
    seasons("always bidding 14", :fixed(14)),
  ]

  figures: [(Bool, Str); 6] = [
    (patient - blind >= 4 * one_in_a_hundred, "patience leads every blind player by 4"),
    (patient - trusting >= one_in_a_hundred, "patience leads trust by 1"),
    (blind <= 40 * one_in_a_hundred, "no blind player wins more than 40"),
    (rivals.all(count => count >= 8 * one_in_a_hundred), "each rival wins at least 8"),
    (bluffing.all(count => count > patient), "either trick helps the patient watcher"),
    (other_seasons.all(count => count < patient_seasons), "patience wins the most seasons"),
  ]

  for (is_met, figure) in figures {
    Console.print("{if is_met { "met" } else { "MISSED" }}: {figure}")
  }

  figures.all(figure => figure.0)
}

fn your_wins(player: Player) -> Int { wins(player, 0, game_count).you }

fn seasons(label: Str, player: Player) -> Int {
  shown("seasons for {label}", season_wins(player, season_count), season_count)
}

// Prints a count of wins as a rate, and passes it on.
fn shown(label: Str, count: Int, out_of: Int = game_count) -> Int {
  Console.print("{(F64(count) / F64(out_of / 100)).to_fixed(1).pad_start(5)}  {label}")
  count
}

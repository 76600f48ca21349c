// Tables that spare the player from taking notes.
import unicode
import ./descent { Ending }
import ./diatoms { Diatom }
import ./purse { Move }
import ./story { place }
import ./view { Sighting, View }
import ./wording { capitalized, inventory, name, wrapped }

// What everyone has won so far.
pub fn shells(view: View) -> Text {
  lines = Diatom.all.map(who => {
    shell = view.shell(who)
    "{capitalized(name(who))}: {if shell.is_empty() { "nothing yet" } else { inventory(shell) }}."
  })

  wrapped(lines.join("\n"))
}

// Every sighting so far, which is no more than the story has told.
pub fn sightings(view: View) -> Text {
  var rows: List<List<Text>> = [heading("Your weight"), sighting_row("start", view.opening, none)]
  for depth, sale in view.sales {
    rows.push(sighting_row("{depth + 1}", sale.sighting, sale.winner))
  }

  "{unicode.format_table(rows, [])}A star marks each winner. Your weight includes your trick."
}

fn sighting_row(label: Str, sighting: Sighting, winner: Diatom?) -> List<Text> {
  row(label, winner, who => match sighting.bearings.of(who) {
    _ if who == :you => "{sighting.own_weight}"
    :level => "level"
    bearing => Text(place(bearing))
  })
}

// Every purse, bid and trick of a finished game, from which to learn the rivals' habits.
pub fn confessions(ending: Ending) -> Text {
  var rows: List<List<Text>> = [
    heading("You"),
    row("purse", none, who => "{ending.opening.of(who).grains}"),
  ]
  for depth, turn in ending.turns {
    rows.push(row("{depth + 1}", turn.winner, who => move_text(turn.moves.of(who))))
  }

  rows.push(row("left", none, who => "{ending.shells.of(who).grains}"))
  "~ The seabed ~\n"
    + "You settle side by side. There's nothing left to bid for, so everyone tells.\n\n"
    + "{unicode.format_table(rows, [])}A star marks each winning bid."
}

fn move_text(move: Move) -> Text {
  bid = if move.bid == 0 { "pass" } else { "{move.bid}" }
  if move.trick is some(trick) { "{bid} {trick.name}" } else { bid }
}

fn heading(yours: Str) -> List<Text> {
  row("Depth", none, who => Text(if who == :you { yours } else { name(who) }))
}

fn row(label: Str, winner: Diatom?, cell: fn(Diatom) -> Text) -> List<Text> {
  [Text(label)] + Diatom.all.map(who => "{if winner == who { "*" } else { " " }}{cell(who)}")
}

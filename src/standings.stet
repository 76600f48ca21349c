// Tells how a season stands. Everything here comes from the scores of finished falls.
import unicode
import ./diatoms { Diatom, Each }
import ./scoring { Score, ranking, ring_points, standing, wins_season }
import ./wording { capitalized, name, names, wrapped }

// What everyone earned in one fall, and why.
pub fn earnings(scores: Each<Score>) -> Text {
  lines = Diatom.all.map(who => {
    score = scores.of(who)
    verb = if who == :you { "earn" } else { "earns" }
    "{capitalized(name(who))} {verb} {score.points.with_noun("point")}: {reasons(score)}."
  })

  wrapped(lines.join("\n"))
}

fn reasons(score: Score) -> Text {
  ring = "{ring_points} for the ring"
  if score.outdid.is_empty() {
    return if score.has_ring { ring } else { "no ring, and no richer companion outdone" }
  }

  outdoing = "{score.outdid.size} for outdoing {names(score.outdid)}, who began richer"
  if score.has_ring { "{ring}, and {outdoing}" } else { outdoing }
}

pub fn chart(scorecard: [Each<Score>]) -> Text {
  numbers = List.filled_by(scorecard.size, at => "Fall {at + 1}")
  var rows: List<List<Text>> = [[Text("Standings")] + numbers + ["Rings", "Total"]]
  for who in ranking(scorecard) {
    so_far = standing(scorecard, who)
    cells = scorecard.map(scores => cell(scores.of(who)))
    rows.push([capitalized(name(who))] + cells + ["{so_far.rings}", "{so_far.points}"])
  }

  key = if scorecard.is_empty() {
    "No fall has ended yet."
  } else {
    "Each fall has the opening purse, and then the points. A star marks a ring."
  }

  "{unicode.format_table(rows, [])}{key}"
}

fn cell(score: Score) -> Text {
  "{score.purse} +{score.points}{if score.has_ring { "*" } else { "" }}"
}

const last_page = "~ The last page ~\n"
  + "She lays the five slides side by side on the sill, and adds up her columns twice. It isn't "
  + "only the rings that she counts, but what each one made of what it was given."

pub fn closing_scene(scorecard: [Each<Score>]) -> Text {
  winners = Diatom.all.filter(who => wins_season(scorecard, who))
  best = standing(scorecard, winners.first() else panic("someone wins"))
  tally = "{best.points.with_noun("point")} and {best.rings.with_noun("ring")}"
  outcome = match winners {
    [:you] => "You win the season, with {tally}."
    [rival] => "{name(rival)} wins the season, with {tally}."
    else => "{capitalized(names(winners))} share the season, with {tally} each."
  }

  is_close = Diatom.all.count(who => standing(scorecard, who).points == best.points) > winners.size
  tie_break = if is_close { "The best totals are equal, so the rings decide. " } else { "" }
  farewell = if winners.has(:you) {
    "She copies you onto the first page of her book, where the light will always fall."
  } else {
    "She puts you away with the others, gently, in a box that's labeled Keep."
  }

  wrapped(
    "{last_page}\n\n{tie_break}{outcome}\n\n{farewell} Outside, the sea has begun to snow again."
  )
}

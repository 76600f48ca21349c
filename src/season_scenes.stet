// What a season tells around its falls, whose own scenes are in scenes.stet.
import ./charts
import ./fall_index { fall_count }
import ./scenes
import ./season { Season }
import ./standings
import ./story
import ./wording { wrapped }

const rules = "A season is five falls, and nothing that you carry outlasts one. Purses come in "
  + "five bands: 40 to 43, 44 to 47, 48 to 52, 53 to 56, and 57 to 60 grains. Each fall deals one "
  + "purse from each band, and each of you gets each band once in the season.\n\n"
  + "A chosen shell earns a ring, worth 5 points, even if it's shared. Everyone also earns 1 point "
  + "for each companion outdone: one who began that fall richer, and ended with a worse shell. "
  + "The most points wins the season, then the most rings, and those still equal share it."

const more_commands = """
  standings  see the purses and points of each finished fall
  next       begin another fall, once this one has ended
  """

const beginnings: [Str; fall_count] = [
  "~ The first fall of five ~\nIt is spring at the top of the sea.",
  "~ The second fall of five ~\nAnother spring, another bloom, and five who seem to have met.",
  "~ The third fall of five ~\nA storm has stirred the sea, and you are all new again.",
  "~ The fourth fall of five ~\nThe ice goes out late this year. You know these faces.",
  "~ The last fall of five ~\nOne more spring. Nobody says so, but you all linger a little.",
]

pub const prompt_for_next = "Type next when you are ready to fall again."

pub const help: Text = "{scenes.help}\n\n{wrapped(rules)}\n\n{more_commands}"

pub fn opening(season: Season) -> Text {
  require season.phase() == :falling

  "{wrapped(scenes.introduction)}\n\n{wrapped(rules)}\n"
    + "Type standings at any time to see the points.\n\n{first_scene(season)}"
}

// What is shown in place of the opening, when a kept season is taken up again.
pub fn resumption(season: Season) -> Text {
  scores = season.scores()
  chart = standings.chart(scores)
  if season.phase() == :over { return "{chart}\n\n{standings.closing_scene(scores)}" }

  seen = season.game().your_view()
  is_falling = season.phase() == :falling
  moment = if is_falling { "goes on" } else { "has ended, and this is how it left you" }
  "Fall {season.current + 1} of {fall_count} {moment}.\n\n{chart}\n\n{charts.shells(seen)}\n\n"
    + "{story.positions(seen.latest(), none, seen.sales.size)}\n\n"
    + if is_falling { scenes.next_offer(season.game()) } else { prompt_for_next }
}

// How the current fall begins.
pub fn first_scene(season: Season) -> Text {
  require season.phase() == :falling

  "{beginnings[season.current]}\n\n{scenes.first_scene(season.game())}"
}

// How the current fall ends, what everyone earned in it, and how the season stands.
pub fn last_scene(season: Season) -> Text {
  require season.phase() != :falling

  scores = season.scores()
  after = if season.phase() == :over { standings.closing_scene(scores) } else { prompt_for_next }
  "{scenes.last_scene(season.game(), season.current)}\n\n"
    + "{standings.earnings(scores[season.current])}\n\n{standings.chart(scores)}\n\n{after}"
}

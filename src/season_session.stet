// The conversation over a season. Each fall is told as session.stet tells a single one.
import ./bands { fall_count }
import ./charts
import ./commands
import ./purse { Refusal }
import ./saves { is_replayable }
import ./season { OutOfTurn, Season, Step }
import ./session { Reply }
import ./standings
import ./story
import ./wording { wrapped }

const rules = "A season is five falls, and nothing that you carry outlasts one. Purses come in "
  + "five bands: 40 to 43, 44 to 47, 48 to 52, 53 to 56, and 57 to 60 grains. Each fall deals one "
  + "purse from each band, and each of you gets each band once in the season.\n\n"
  + "A chosen shell earns a ring, worth 5 points, even if it's shared. Everyone also earns 1 point "
  + "for each companion outdone: one who began that fall richer, and ended with a worse shell. "
  + "The most points wins the season, then the most rings, and those still equal share it."

const more_commands = """
  standings  see the purses and points of each finished fall
  next       begin another fall, once this one has ended
  """

const beginnings: [Str; fall_count] = [
  "~ The first fall of five ~\nIt is spring at the top of the sea.",
  "~ The second fall of five ~\nAnother spring, another bloom, and five who seem to have met.",
  "~ The third fall of five ~\nA storm has stirred the sea, and you are all new again.",
  "~ The fourth fall of five ~\nThe ice goes out late this year. You know these faces.",
  "~ The last fall of five ~\nOne more spring. Nobody says so, but you all linger a little.",
]

pub fn opening(season: Season) -> Text {
  "{wrapped(session.introduction)}\n\n{wrapped(rules)}\n"
    + "Type standings at any time to see the points.\n\n{beginning(season)}"
}

// What is shown in place of the opening, when a kept season is taken up again.
pub fn resumption(season: Season) -> Text {
  scores = season.scores()
  chart = standings.chart(scores)
  if season.phase() == :over { return "{chart}\n\n{standings.closing_scene(scores)}" }

  seen = season.game().your_view()
  is_falling = season.phase() == :falling
  moment = if is_falling { "goes on" } else { "has ended, and this is how it left you" }
  "Fall {season.current + 1} of {fall_count} {moment}.\n\n{chart}\n\n{charts.shells(seen)}\n\n"
    + "{story.positions(seen.latest(), none, seen.sales.size)}\n\n"
    + if is_falling { session.next_scene(season.game()) } else { prompt(season) }
}

pub fn respond(edit season: Season, line: Str) -> Reply {
  require season.phase() != :over

  // A step that the rules allow is taken once, as it was typed. No other line changes the season.
  claim if commands.parse(line) returns :move(move) and (old season).allows(:move(move)) {
    season.follows(old season, :move(move))
  } else if commands.parse(line) returns :next and (old season).allows(:next) {
    season.follows(old season, :next)
  } else {
    identical(season, old season)
  }

  claim if is_replayable(old season) { is_replayable(season) }

  // Only quitting or the last seabed ends the conversation.
  claim result.is_finished == (commands.parse(line) returns :quit or season.phase() == :over)

  command = commands.parse(line) catch slip {
    is_falling = season.phase() == :falling
    return ask_again(season, if is_falling { session.slip_message(slip) } else { between_falls })
  }

  match command {
    :move(move) => play(edit season, :move(move))
    :next => play(edit season, :next)
    :standings => ask_again(season, "\n{standings.chart(season.scores())}\n")
    :shells => ask_again(season, "\n{charts.shells(season.game().your_view())}\n")
    :watch => ask_again(season, "\n{charts.sightings(season.game().your_view())}\n")
    :help => ask_again(season, "\n{session.help}\n\n{wrapped(rules)}\n\n{more_commands}\n")
    :quit => Reply { text: session.letting_go, is_finished: true }
  }
}

const between_falls = "There's nothing to bid for now. Try next, standings, watch, shells or help."
const during_a_fall = "This fall isn't over yet. The next can wait until the seabed."

fn play(edit season: Season, step: Step) -> Reply {
  before = season.game().your_view()
  season.play(step) catch e {
    return ask_again(season, match e {
      Refusal(refusal) => session.refusal_message(refusal)
      OutOfTurn(_) => if step == :next { during_a_fall } else { between_falls }
    })
  }

  if step == :next { return Reply { text: "\n{beginning(season)}" } }
  scene = session.after_auction(before, season.game(), season.current)
  if season.phase() == :falling { return Reply { text: scene } }
  Reply { text: "{scene}\n\n{reckoning(season)}", is_finished: season.phase() == :over }
}

fn beginning(season: Season) -> Text {
  positions = story.positions(season.game().your_view().opening, none, 0)
  "{beginnings[season.current]}\n\n{positions}\n\n{session.next_scene(season.game())}"
}

// What follows the microscope.
fn reckoning(season: Season) -> Text {
  require season.phase() != :falling

  scores = season.scores()
  after = if season.phase() == :over { standings.closing_scene(scores) } else { prompt(season) }
  "{standings.earnings(scores[season.current])}\n\n{standings.chart(scores)}\n\n{after}"
}

fn ask_again(season: Season, message: Str) -> Reply {
  Reply { text: "{message}\n{prompt(season)}" }
}

fn prompt(season: Season) -> Text {
  if season.phase() == :falling { return story.prompt(season.game().your_view().purse) }
  "Type next when you are ready to fall again."
}

// Whether the player knows the same about the fall that each of two seasons is in.
spec fn seem_the_same(a: Season, b: Season) -> Bool {
  a.current == b.current and session.seem_the_same(a.game(), b.game())
}

// During a fall, a reply depends only on the line, on what the player has seen of this fall and on
// the finished falls' scores. As in session.stet, nothing calls this.
pub fn reply_tells_no_secret(edit a: Season, edit b: Season, line: Str) -> ProofOnly<Bool> {
  require a.phase() == :falling and b.phase() == :falling
  proved require seem_the_same(a, b)
  proved require if commands.parse(line) returns :standings { a.scores() == b.scores() }
  claim result

  reply_a = respond(edit a, line)
  reply_b = respond(edit b, line)
  proof_only(reply_a == reply_b or not seem_the_same(a, b))
}

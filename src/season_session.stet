// The conversation over a season. Each fall is told as session.stet tells a single one.
import ./charts
import ./commands
import ./purse { Refusal }
import ./saves { is_replayable }
import ./season { OutOfTurn, Season, Step }
import ./scenes
import ./season_scenes
import ./session { Reply }
import ./standings
import ./story

pub fn respond(edit season: Season, line: Str) -> Reply {
  require season.phase() != :over

  // A step that the rules allow is taken once, as it was typed. No other line changes the season.
  claim if commands.parse(line) returns :move(move) and (old season).allows(:move(move)) {
    season.follows(old season, :move(move))
  } else if commands.parse(line) returns :next and (old season).allows(:next) {
    season.follows(old season, :next)
  } else {
    identical(season, old season)
  }

  claim if is_replayable(old season) { is_replayable(season) }

  // Only quitting or the last seabed ends the conversation.
  claim result.is_finished == (commands.parse(line) returns :quit or season.phase() == :over)

  command = commands.parse(line) catch slip {
    is_falling = season.phase() == :falling
    return ask_again(season, if is_falling { session.slip_message(slip) } else { between_falls })
  }

  match command {
    :move(move) => play(edit season, :move(move))
    :next => play(edit season, :next)
    :standings => ask_again(season, "\n{standings.chart(season.scores())}\n")
    :shells => ask_again(season, "\n{charts.shells(season.game().your_view())}\n")
    :watch => ask_again(season, "\n{charts.sightings(season.game().your_view())}\n")
    :help => ask_again(season, "\n{season_scenes.help()}\n")
    :quit => Reply { text: session.letting_go, is_finished: true }
  }
}

const between_falls = "There's nothing to bid for now. Try next, standings, watch, shells or help."
const during_a_fall = "This fall isn't over yet. The next can wait until the seabed."

fn play(edit season: Season, step: Step) -> Reply {
  before = season.game().your_view()
  season.play(step) catch e {
    return ask_again(season, match e {
      Refusal(refusal) => session.refusal_message(refusal)
      OutOfTurn(_) => if step == :next { during_a_fall } else { between_falls }
    })
  }

  if step == :next {
    return Reply { text: "\n{season_scenes.first_scene(season)}" }
  }

  aftermath = story.aftermath(before, season.game().your_view())
  is_falling = season.phase() == :falling
  scene = if is_falling {
    scenes.next_offer(season.game())
  } else {
    season_scenes.last_scene(season)
  }

  Reply { text: "\n{aftermath}\n\n{scene}", is_finished: season.phase() == :over }
}

fn ask_again(season: Season, message: Str) -> Reply {
  Reply { text: "{message}\n{prompt(season)}" }
}

fn prompt(season: Season) -> Text {
  if season.phase() == :falling { return story.prompt(season.game().your_view().purse) }
  season_scenes.prompt_for_next
}

// Whether the player knows the same about the fall that each of two seasons is in.
spec fn seem_the_same(a: Season, b: Season) -> Bool {
  a.current == b.current and session.seem_the_same(a.game(), b.game())
}

// During a fall, a reply depends only on the line, on what the player has seen of this fall and on
// the finished falls' scores. As in session.stet, nothing calls this.
pub fn reply_tells_no_secret(edit a: Season, edit b: Season, line: Str) -> ProofOnly<Bool> {
  require a.phase() == :falling and b.phase() == :falling
  proved require seem_the_same(a, b)
  proved require if commands.parse(line) returns :standings { a.scores() == b.scores() }
  claim result

  reply_a = respond(edit a, line)
  reply_b = respond(edit b, line)
  proof_only(reply_a == reply_b or not seem_the_same(a, b))
}

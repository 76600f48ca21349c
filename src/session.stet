// The conversation with the player: a line comes in, and text goes out.
import ./charts
import ./commands { Slip }
import ./game { Game }
import ./purse { Refusal }
import ./saves
import ./scenes
import ./season { OutOfTurn, Season, Step }
import ./season_scenes
import ./standings
import ./story

// What is being played: a single fall, or a season.
pub type Session = single(Game) | season(Season)

pub data Reply { text: Text, is_finished: Bool = false }

// The fall that's being played, or else the one that has just ended.
pub fn Session.game(self) -> read Game {
  match self {
    :single(game) => game
    :season(season) => season.game()
  }
}

fn Session.is_falling(self) -> Bool { @game().offer() is not none }

pub fn Session.is_over(self) -> Bool {
  match self {
    :single(game) => game.offer() is none
    :season(season) => season.phase() == :over
  }
}

pub fn Session.respond(edit self, line: Str) -> Reply {
  require not @is_over()

  // A step that the rules allow is taken once, as it was typed. No other line changes anything.
  spec begins_a_fall = commands.parse(line) returns :next and (old self).allows(:next)
  claim if commands.parse(line) returns :move(move) and (old self).allows(:move(move)) {
    @follows(old self, :move(move))
  } else if begins_a_fall {
    @follows(old self, :next)
  } else {
    identical(self, old self)
  }

  // Within a fall, the player loses glass only by winning, and then just what was typed.
  spec before = (old self).game().your_view()
  claim begins_a_fall
    or @game().your_view().purse.grains == before.purse.grains
    or (commands.parse(line) returns :move(move)
      and @game().your_view().purse.grains == before.purse.grains - move.bid
      and @game().your_view().sales.last()?.winner == :you)

  claim if (old self).is_replayable() { @is_replayable() }

  // Only quitting or the last seabed ends the conversation.
  claim result.is_finished == (commands.parse(line) returns :quit or @is_over())

  command = commands.parse(line) catch slip {
    return @ask_again(if @is_falling() { slip_message(slip) } else { between_falls })
  }

  match command {
    :move(move) => @play(:move(move))
    :shells => @ask_again("\n{charts.shells(@game().your_view())}\n")
    :watch => @ask_again("\n{charts.sightings(@game().your_view())}\n")
    :help => @ask_again("\n{@help()}\n")
    :quit => Reply { text: "You let go, and the water carries you on.", is_finished: true }
    :standings if self is :season(season) => @ask_again("\n{standings.chart(season.scores())}\n")
    :next if self is :season(_) => @play(:next)
    // A single fall has no use for a season's words.
    :standings | :next => @ask_again(slip_message(:not_understood))
  }
}

// Takes the step and tells what follows, or else says why it's refused.
fn Session.play(edit self, step: Step) -> Reply {
  require not @is_over()

  before = @game().your_view()
  @advance(step) catch e {
    return @ask_again(match e {
      Refusal(refusal) => refusal_message(refusal)
      OutOfTurn(_) => if step == :next { during_a_fall } else { between_falls }
    })
  }

  if step == :next and self is :season(season) {
    return Reply { text: "\n{season_scenes.first_scene(season)}" }
  }

  aftermath = story.aftermath(before, @game().your_view())
  scene = if @is_falling() { scenes.next_offer(@game()) } else { @last_scene() }
  Reply { text: "\n{aftermath}\n\n{scene}", is_finished: @is_over() }
}

// Fails with OutOfTurn, or with a Refusal of the move.
fn Session.advance(edit self, step: Step) {
  require not @is_over()
  claim succeeds == (old self).allows(step)
  claim if succeeds { @follows(old self, step) } else { identical(self, old self) }
  claim if (old self).is_replayable() { @is_replayable() }

  // Only a winning bid costs the player glass.
  claim if succeeds and step is :move(move) {
    seen = @game().your_view()
    paid = if seen.sales.last()?.winner == :you { move.bid } else { 0 }
    seen.purse.grains == (old self).game().your_view().purse.grains - paid
  }

  // During a fall, why a step is refused depends only on the player's own purse.
  claim if fails e and (old self).is_falling() {
    match e {
      Refusal(why) =>
        step is :move(move) and (old self).game().your_view().purse.refusal(move) == why
      OutOfTurn(_) => step == :next
    }
  }

  match edit self {
    :single(game) => if step is :move(move) { game.play(move) } else { fail OutOfTurn {} }
    :season(season) => season.play(step)
  }
}

fn Session.last_scene(self) -> Text {
  require not @is_falling()

  match self {
    :single(game) => scenes.last_scene(game, slide: 0)
    :season(season) => season_scenes.last_scene(season)
  }
}

fn Session.help(self) -> Str {
  match self {
    :single(_) => scenes.help
    :season(_) => season_scenes.help
  }
}

fn Session.ask_again(self, message: Str) -> Reply { Reply { text: "{message}\n{@prompt()}" } }

fn Session.prompt(self) -> Text {
  if @is_falling() { story.prompt(@game().your_purse()) } else { season_scenes.prompt_for_next }
}

const between_falls = "There's nothing to bid for now. Try next, standings, watch, shells or help."
const during_a_fall = "This fall isn't over yet. The next can wait until the seabed."

table slip_message(slip: Slip) -> Str {
  :not_understood      => "The water doesn't understand. Try 17, 17 oil, 17 speck, pass or help."
  :trick_without_bid   => "A trick goes with a bid, as in 17 oil or pass speck."
  :more_than_any_purse => refusal_message(:too_little_glass)
}

table refusal_message(refusal: Refusal) -> Str {
  :too_little_glass   => "You don't have that much glass."
  :trick_not_worn_off => "Your last trick hasn't worn off yet."
}

spec fn Session.allows(self, step: Step) -> Bool {
  match self {
    :single(game) => step is :move(move) and game.your_view().purse.refusal(move) is none
    :season(season) => season.allows(step)
  }
}

// Whether this is `before` after exactly this step.
spec fn Session.follows(self, before: Session, step: Step) -> Bool {
  match (self, before) {
    (:single(game), :single(earlier)) => step is :move(move) and game.follows(earlier, move)
    (:season(season), :season(earlier)) => season.follows(earlier, step)
    else => false
  }
}

// Whether this could be saved and restored exactly, if it's a season.
pub spec fn Session.is_replayable(self) -> Bool {
  if self is :season(season) { saves.is_replayable(season) } else { true }
}

// Whether the player knows the same about the fall that each is in, which hasn't ended.
spec fn seem_the_same(a: Session, b: Session) -> Bool {
  a.is_falling()
    and a.game().offer() == b.game().offer()
    and a.game().your_view() == b.game().your_view()
    and match (a, b) {
      (:single(_), :single(_)) => true
      (:season(one), :season(other)) => one.current == other.current
      else => false
    }
}

pub proof fn opening_tells_no_secret(a: Game, b: Game) {
  require seem_the_same(:single(a), :single(b))

  claim scenes.opening(a) == scenes.opening(b)
}

// During a fall, a reply depends only on the line, on what the player knows of this fall before and
// after it, and on the finished falls' scores. Nothing calls this. It's a function because a claim
// can't call `respond`.
pub fn reply_tells_no_secret(edit a: Session, edit b: Session, line: Str) -> ProofOnly<Bool> {
  require a.is_falling() and b.is_falling()
  proved require seem_the_same(a, b)
  proved require if commands.parse(line) returns :standings
      and (a, b) is (:season(one), :season(other)) {
    one.scores() == other.scores()
  }

  claim result

  reply_a = a.respond(line)
  reply_b = b.respond(line)
  prove if seem_the_same(a, b) and commands.parse(line) returns :move(_) { reply_a == reply_b }
  proof_only(reply_a == reply_b or not seem_the_same(a, b))
}

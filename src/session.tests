import ./purse { Move }
import ./test_helpers/text { squeezed, typed }

test "a slip or a refused move is explained, and costs nothing" {
  (line, message) = each(
    ("", "The water doesn't understand."),
    ("next", "The water doesn't understand."),
    ("standings", "The water doesn't understand."),
    ("speck", "A trick goes with a bid"),
    ("60", "You don't have that much glass."),
    ("1000", "You don't have that much glass."),
    ("3 speck", "Your last trick hasn't worn off yet."),
  )
  var session = Session.single(Game(7))
  _ = session.respond("30 oil")
  before = copy session
  reply = session.respond(line)
  expect reply.text.starts_with(message) and reply.text.ends_with("Your bid?")
  expect session == before and not reply.is_finished
}

test "an allowed move is played once, as it was typed" (seed: Int, wish: Move) {
  var typed_in = Session.single(Game(seed)), played = Game(seed)
  move = Move { ..wish, bid: wish.bid % (played.your_view().purse.grains + 1) }
  reply = typed_in.respond(typed(move))
  played.play(move)
  expect typed_in == :single(played) and not reply.is_finished
}

test "looking things up or quitting changes nothing" {
  line = each("shells", "watch", "help", "quit")
  var session = Session.single(Game(7))
  expect session.respond(line).is_finished == (line == "quit")
  expect session == :single(Game(7))
}

test "q, typed for the 1 beside it, doesn't end the game" {
  var session = Session.single(Game(7))
  reply = session.respond("q")
  expect not reply.is_finished and reply.text.starts_with("The water doesn't understand.")
  expect session == :single(Game(7))
}

test "any line gets an answer" (line: Text) {
  var session = Session.single(Game(7))
  expect not session.respond(line).text.is_empty()
}

test "any game is told to its end in lines that fit a terminal" (seed: Int, moves: List<Move>) {
  var session = Session.single(Game(seed)), text = scenes.opening(session.game())
  for line in moves.map(move => typed(move)) + List.filled(12, Text("pass")) {
    for asked in [Text("help"), "shells", "watch", line] {
      text += "\n" + session.respond(asked).text
    }

    if session.is_over() { break }
  }

  expect text.contains("Eleven million years later")
  expect text.lines().all(line => line.size < 80)
}

// The rest are tests of a season.

fn Session.say(edit self, line: Str) -> Text { @respond(line).text }

fn Session.phase(self) -> season.Phase {
  :season(played) = self else panic("this is a season")
  played.phase()
}

// Seed 7, after oil was taken at the first fall's last depth.
fn after_first_fall() -> Session {
  var session = Session.season(Season(7))
  for line in List.filled(11, Text("pass")) + ["pass oil"] { _ = session.say(line) }
  session
}

test "between falls, no line but next starts a fall or bids in it" {
  line = each("14", "", "pass", "oil", "99", "14 speck", "nxt", "next 14")
  var session = after_first_fall()
  expect session.say(line) == "{between_falls}\nType next when you are ready to fall again."
  expect session == after_first_fall()
}

test "between falls, watch and shells show the fall just ended" {
  var session = after_first_fall()
  expect session.say("watch").contains("\n12 ")
  expect session.say("shells").count(" of ") == 12
  expect session.say("standings").contains("Fall 1")
  expect session == after_first_fall()
}

test "after next I'm seen at my true weight with an empty shell, and may take a trick" {
  var session = after_first_fall()
  scene = session.say("next")
  expect scene.contains("The second fall") and scene.contains("(1 of 12)")
  expect scene.ends_with("(You may add oil or speck.)") and not scene.contains("WEIGHT OF GLASS")
  grains = session.game().your_view().purse.grains
  expect squeezed(session.say("watch")).contains("start {grains} ")
  expect session.say("shells").count("nothing yet") == 5
  expect session.say("pass speck").contains("The speck draws you down.")
}

test "all through a fall, next is refused and the standings stay as they were" {
  var session = after_first_fall()
  chart = session.say("standings").trim_suffix(session.prompt())
  _ = session.say("next")
  for _ in 0..12 {
    before = copy session
    expect session.say("next") == "{during_a_fall}\n{session.prompt()}"
    expect session.say("standings") == "{chart}{session.prompt()}"
    expect session == before
    _ = session.say("3")
  }

  expect session.phase() == :waiting
}

test "a slip or a refused move in a fall is answered as it is in a single one" {
  line = each("", "speck", "60", "1000", "3 speck", "watch", "shells", "quit", "2")
  var session = Session.season(Season(7))
  _ = session.say("30 oil")
  var single = Session.single(session.game())
  expect session.respond(line) == single.respond(line)
  expect session.game() == single.game()
}

test "the introduction and help explain the deal and the points" {
  var session = Session.season(Season(7))
  told = each(season_scenes.opening(Season(7)), session.say("help")).replace("\n", " ")
  expect told.contains("40 to 43, 44 to 47, 48 to 52, 53 to 56, and 57 to 60")
  expect told.contains("worth 5 points") and told.contains("earns 1 point")
}

test "any season is told to its end in lines that fit a terminal" (seed: Int, moves: [Move; 60]) {
  var session = Session.season(Season(seed)), text = season_scenes.opening(Season(seed)), at = 0
  while session.phase() != :over {
    if session.phase() == :waiting {
      for line in ["help", "standings", "shells", "watch", "14", "next"] {
        text += "\n" + session.say(line)
      }
    }

    before = copy session
    text += "\n" + session.say(typed(Move { ..moves[at], bid: moves[at].bid / 2 }))
    if session == before { text += "\n" + session.say("pass") }
    at += 1
  }

  expect text.count("THE WEIGHT OF GLASS") == 1 and text.count("~ The last page ~") == 1
  expect settings_told(text) == 5
  expect text.lines().all(line => line.size < 80)
}

// How many different slides the text has.
fn settings_told(text: Str) -> Int {
  Set.of(text.lines().filter(line => line.starts_with("~ Eleven")).map(line => Text(line))).size
}

import ./test_helpers/text { typed }

test "a slip or a refused move is explained, and costs nothing" {
  (line, message) = each(
    ("", "The water doesn't understand."),
    ("next", "The water doesn't understand."),
    ("standings", "The water doesn't understand."),
    ("speck", "A trick goes with a bid"),
    ("60", "You don't have that much glass."),
    ("1000", "You don't have that much glass."),
    ("3 speck", "Your last trick hasn't worn off yet."),
  )
  var game = Game(7)
  _ = respond(edit game, "30 oil")
  before = copy game
  reply = respond(edit game, line)
  expect reply.text.starts_with(message) and reply.text.ends_with("Your bid?")
  expect game == before and not reply.is_finished
}

test "an allowed move is played once, as it was typed" (seed: Int, wish: Move) {
  var typed_in = Game(seed), played = Game(seed)
  move = Move { ..wish, bid: wish.bid % (played.your_view().purse.grains + 1) }
  reply = respond(edit typed_in, typed(move))
  played.play(move)
  expect typed_in == played and not reply.is_finished
}

test "looking things up or quitting changes nothing" {
  line = each("shells", "watch", "help", "quit")
  var game = Game(7)
  expect respond(edit game, line).is_finished == (line == "quit")
  expect game == Game(7)
}

test "q, typed for the 1 beside it, doesn't end the game" {
  var game = Game(7)
  reply = respond(edit game, "q")
  expect not reply.is_finished and reply.text.starts_with("The water doesn't understand.")
  expect game == Game(7)
}

test "any line gets an answer" (line: Text) {
  var game = Game(7)
  expect not respond(edit game, line).text.is_empty()
}

test "any game is told to its end in lines that fit a terminal" (seed: Int, moves: List<Move>) {
  var game = Game(seed), text = scenes.opening(game)
  for line in moves.map(move => typed(move)) + List.filled(12, Text("pass")) {
    for asked in [Text("help"), "shells", "watch", line] {
      text += "\n" + respond(edit game, asked).text
    }

    if game.offer() is none { break }
  }

  expect text.contains("Eleven million years later")
  expect text.lines().all(line => line.size < 80)
}

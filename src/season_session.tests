import ./purse { Move }
import ./test_helpers/text { squeezed, typed }

fn say(edit season: Season, line: Str) -> Text { respond(edit season, line).text }

// Seed 7, after oil was taken at the first fall's last depth.
fn after_first_fall() -> Season {
  var season = Season(7)
  for line in List.filled(11, Text("pass")) + ["pass oil"] { _ = say(edit season, line) }
  season
}

test "between falls, no line but next starts a fall or bids in it" {
  line = each("14", "", "pass", "oil", "99", "14 speck", "nxt", "next 14")
  var season = after_first_fall()
  expect say(edit season, line) == "{between_falls}\nType next when you are ready to fall again."
  expect season == after_first_fall()
}

test "between falls, watch and shells show the fall just ended" {
  var season = after_first_fall()
  expect say(edit season, "watch").contains("\n12 ")
  expect say(edit season, "shells").count(" of ") == 12
  expect say(edit season, "standings").contains("Fall 1")
  expect season == after_first_fall()
}

test "after next I'm seen at my true weight with an empty shell, and may take a trick" {
  var season = after_first_fall()
  scene = say(edit season, "next")
  expect scene.contains("The second fall") and scene.contains("(1 of 12)")
  expect scene.ends_with("(You may add oil or speck.)") and not scene.contains("WEIGHT OF GLASS")
  grains = season.game().your_view().purse.grains
  expect squeezed(say(edit season, "watch")).contains("start {grains} ")
  expect say(edit season, "shells").count("nothing yet") == 5
  expect say(edit season, "pass speck").contains("The speck draws you down.")
}

test "all through a fall, next is refused and the standings stay as they were" {
  var season = after_first_fall()
  chart = say(edit season, "standings").trim_suffix(prompt(season))
  _ = say(edit season, "next")
  for _ in 0..12 {
    before = copy season
    expect say(edit season, "next") == "{during_a_fall}\n{prompt(season)}"
    expect say(edit season, "standings") == "{chart}{prompt(season)}"
    expect season == before
    _ = say(edit season, "3")
  }

  expect season.phase() == :waiting
}

test "a slip or a refused move in a fall is answered as it is in a single one" {
  line = each("", "speck", "60", "1000", "3 speck", "watch", "shells", "quit", "2")
  var season = Season(7)
  _ = say(edit season, "30 oil")
  var game = copy season.game()
  expect respond(edit season, line) == session.respond(edit game, line)
  expect season.game() == game
}

test "the introduction and help explain the deal and the points" {
  var season = Season(7)
  told = each(season_scenes.opening(season), say(edit season, "help")).replace("\n", " ")
  expect told.contains("40 to 43, 44 to 47, 48 to 52, 53 to 56, and 57 to 60")
  expect told.contains("worth 5 points") and told.contains("earns 1 point")
}

test "any season is told to its end in lines that fit a terminal" (seed: Int, moves: [Move; 60]) {
  var season = Season(seed), text = season_scenes.opening(season), at = 0
  while season.phase() != :over {
    if season.phase() == :waiting {
      for line in ["help", "standings", "shells", "watch", "14", "next"] {
        text += "\n" + say(edit season, line)
      }
    }

    before = copy season
    text += "\n" + say(edit season, typed(Move { ..moves[at], bid: moves[at].bid / 2 }))
    if season == before { text += "\n" + say(edit season, "pass") }
    at += 1
  }

  expect text.count("THE WEIGHT OF GLASS") == 1 and text.count("~ The last page ~") == 1
  expect settings_told(text) == 5
  expect text.lines().all(line => line.size < 80)
}

// How many different slides the text has.
fn settings_told(text: Str) -> Int {
  Set.of(text.lines().filter(line => line.starts_with("~ Eleven")).map(line => Text(line))).size
}

import ./diatoms { Diatom }
import ./purse { Move }
import ./scoring

// The season at its start and after each step, with each wish played if the rules allow it.
fn stages(seed: Int, wishes: [Move; 12], purse: OpeningGrains? = none) -> List<Season> {
  var season = Season(seed, purse), all: List<Season> = [Season(seed, purse)]
  while season.phase() != :over {
    wish = wishes[season.steps.size % 12]
    step: Step = if season.phase() == :waiting { :next } else { :move(wish) }
    _ = season.play(step) catch _ { season.play(:move(Move {})) }
    all.push(season)
  }

  all
}

test "a season is restored just as it was, wherever it stopped" (
  seed: Int,
  purse: OpeningGrains?,
  wishes: [Move; 12],
) {
  season = stages(seed, wishes, purse)[seed.floor_mod(65)]
  expect restore(encode(season)) == season
}

test "every stage of a season is restored, whatever the seed's size" {
  for season in stages(
    each(7, Int.min_value(), Int.max_value()),
    [Move { bid: 14, trick: :oil }; 12],
  ) {
    expect restore(encode(season)) == season
  }
}

test "a save that's cut short anywhere is refused" {
  saved = encode(stages(7, [Move { bid: 14, trick: :oil }; 12])[each(0, 20, 64)])
  expect restore("") fails :empty
  for size in 1..saved.size { expect restore(saved[..size]) fails :not_a_season }
}

test "a file that isn't a season is refused" {
  contents = each(
    "eggs\nmilk\n",
    "\n",
    `{}`,
    `{"seed":7}`,
    `{"steps":[]}`,
    `{"seed":7,"steps":[],"eggs":6}`,
    `{"seed":7,"purse":39,"steps":[]}`,
    `{"seed":7,"purse":61,"steps":[]}`,
    `{"seed":7,"purse":44.5,"steps":[]}`,
    `{"seed":7,"steps":[{"move":{"bet":3}}]}`,
    `{"seed":7,"steps":[{"move":{"bid":-3}}]}`,
    `{"seed":7,"steps":[{"move":{"bid":3,"trick":"cork"}}]}`,
    `{"seed":7,"steps":[]} and more`,
  )
  expect restore(contents) fails :not_a_season
}

test "a step that the rules refuse is refused in a file too" {
  fall = List.filled(12, Text(`{"move":{}}`))
  steps: List<Text> = each(
    [Text(`{"move":{"bid":60}}`)],
    [Text(`{"move":{"trick":"oil"}}`), `{"move":{"trick":"speck"}}`],
    [Text(`"next"`)],
    fall + fall,
    List.filled(5, fall + [`"next"`]).flat_map(part => part),
  )
  expect restore(`{"seed":7,"steps":[` + steps.join(",") + "]}") fails :refused_step
}

// A change to the deal or to the rivals would make every kept file mean another season.
test "a file that was saved earlier still means the same season" {
  fall =
    [`{"move":{"bid":14}}`; 3].join(",") + `,{"move":{"trick":"oil"}}` + `,{"move":{}}`.repeat(8)
  season = restore(`{"seed":7,"steps":[` + "{fall},\"next\",".repeat(4) + fall + "]}")
  expect season.phase() == :over
  expect season.scores().map(scores => Int(scores.you.purse)) == [58, 51, 53, 44, 41]
  expect Diatom.all.map(who => scoring.standing(season.scores(), who).points) == [0, 20, 14, 1, 4]
}

test "a file has a purse only if one was chosen" {
  expect encode(Season(7)) == `{"seed":7,"steps":[]}`
  expect encode(Season(7, 58)) == `{"seed":7,"purse":58,"steps":[]}`
}

test "a file's moves are judged by its chosen purse" {
  expect restore(`{"seed":7,"purse":60,"steps":[{"move":{"bid":60}}]}`).steps.size == 1
  expect restore(`{"seed":7,"purse":40,"steps":[{"move":{"bid":41}}]}`) fails :refused_step
}

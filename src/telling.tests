// Plays whole games, and checks what the player is told against a plain model of the rules. The
// model takes the deal and the moves from the ending, and calls none of the game's helpers.
import random
import ./descent { Ending }
import ./diatoms { Diatom }
import ./game { Game }
import ./ornaments { Ornament, Shape, Stuff }
import ./purse { Move, Trick }
import ./scenes
import ./session { Session }
import ./test_helpers/text { squeezed, typed }

const names: [Str; 5] = ["you", "Old Pillbox", "Needle", "Ribbon", "Little Moon"]
const tricks: [Trick?; 3] = [none, :oil, :speck]

// The scene before each auction and after the last, and the charts that were asked for before each.
data Transcript { scenes: List<Text>, watches: List<Text>, shells: List<Text>, ending: Ending }

fn transcript(seed: Int) -> Transcript {
  var session = Session.single(Game(seed)), rng = random.stream(seed, 1)
  var scenes: List<Text> = [scenes.opening(session.game())]
  var watches = List<Text>()
  var shells = List<Text>()
  while not session.is_over() {
    watches.push(session.respond("watch").text)
    shells.push(session.respond("shells").text)
    held = session.game().your_view().purse
    trick = if held.can_trick() { tricks[rng.below(3)] } else { none }
    move = Move { bid: min(rng.below(26), held.grains), trick }
    scenes.push(session.respond(typed(move)).text)
  }

  Transcript {
    scenes,
    watches,
    shells,
    ending: session.game().ending() else panic("the game is over"),
  }
}

// Runs the check on enough games to meet ties, shared places and empty purses.
fn in_many_games(check: fn(Transcript)) {
  for seed in 0..150 { check(transcript(seed)) }
}

fn Ending.grains(self, depth: Int, who: Diatom) -> Int {
  wins = @turns[..depth].filter(turn => turn.winner == who)
  @opening.of(who).grains - wins.sum(turn => turn.moves.of(who).bid)
}

fn Ending.weight(self, depth: Int, who: Diatom) -> Int {
  var weight = @grains(depth, who)
  for (ago, strength) in [(1, 12), (2, 6)] {
    if @turns.get(depth - ago)?.moves.of(who).trick is some(trick) {
      weight += if trick == :oil { -strength } else { strength }
    }
  }

  weight
}

fn Ending.place(self, depth: Int, who: Diatom) -> Text {
  gap = @weight(depth, who) - @weight(depth, :you)
  if gap == 0 { return "level" }
  distance = if gap.abs() <= 5 { "just" } else if gap.abs() <= 15 { "well" } else { "far" }
  "{distance} {if gap < 0 { "above" } else { "below" }}"
}

fn Ending.star(self, depth: Int, who: Diatom) -> Str {
  if @turns.get(depth - 1)?.winner == who { "*" } else { "" }
}

fn Ending.won(self, depth: Int, who: Diatom) -> List<Ornament> {
  @turns[..depth].filter(turn => turn.winner == who).map(turn => turn.ornament)
}

fn called(ornament: Ornament) -> Text { "{ornament.shape.name} of {ornament.stuff.name}" }

fn largest_set(shell: [Ornament]) -> Int {
  sizes = Shape.all.map(shape => shell.count(worn => worn.shape == shape))
    + Stuff.all.map(stuff => shell.count(worn => worn.stuff == stuff))
  sizes.max() else panic("there are shapes")
}

test "each scene says once where each rival floats, and whether that has changed" {
  in_many_games(told => {
    for depth, scene in told.scenes {
      paragraphs = scene.split_text("\n\n").list()
      positions = paragraphs[if depth == 0 { 4 } else { 1 }]
      sentences = squeezed(positions).split('.').map(sentence => Text(sentence))
      for who in Diatom.all[1..] {
        [sentence] = sentences.filter(said => said.contains(names[Int(who)])) else {
          panic("{who} isn't named exactly once in: {positions}")
        }

        place = told.ending.place(depth, who)
        expect sentence.contains(if place == "level" { " level with you" } else { " {place} you" })
        if sentence.contains(" still ") { expect told.ending.place(depth - 1, who) == place }
      }
    }
  })
}

test "each scene tells the sale, the offer, the glimpse and the purse truly" {
  in_many_games(told => {
    for depth, turn in told.ending.turns {
      (before, after) = (squeezed(told.scenes[depth]), squeezed(told.scenes[depth + 1]))
      expect before.contains("({depth + 1} of 12)")
      expect before.contains("Here is a {called(turn.ornament)},")
      expect before.contains(match told.ending.turns.get(depth + 1) {
        some(next) => "Farther down glimmers a {called(next.ornament)}."
        none => "This is the last."
      })

      expect before.contains("You have {told.ending.grains(depth, :you)} grain")
      expect after.starts_with(match turn.winner {
        none => "Nobody bids."
        some(:you) => "The {called(turn.ornament)} is yours, for {turn.moves.you.bid} grain"
        some(rival) => "The {called(turn.ornament)} goes to {names[Int(rival)]},"
      })
    }
  })
}

test "each offer says whose largest set it would enlarge, and to what" {
  in_many_games(told => {
    for depth, turn in told.ending.turns {
      (_, some(rest)) = squeezed(told.scenes[depth]).cut_text("Here is a ") else panic("no offer")
      (offered, _) = rest.cut_text(if depth < 11 { "Farther down" } else { "Nothing glimmers" })
      clauses = offered.split_text(", or ").list()
      for who in Diatom.all {
        won = told.ending.won(depth, who)
        size = largest_set(won + [turn.ornament])
        said =
          clauses.filter(clause => clause.cut_text(" for ").1?.contains(names[Int(who)]) == true)
        expect said.size == if size >= 2 and size > largest_set(won) { 1 } else { 0 }
        expect said.all(clause => clause.contains(["a pair", "of three", "of four"][size - 2]))
      }
    }
  })
}

test "each scene says what your own trick is doing" {
  in_many_games(told => {
    for depth in 1..12 {
      scene = squeezed(told.scenes[depth])
      shift = told.ending.weight(depth, :you) - told.ending.grains(depth, :you)
      expect scene.contains("The oil holds you up.") == (shift == -12)
      expect scene.contains("The oil is nearly gone.") == (shift == -6)
      expect scene.contains("You may add oil or speck.)") == (shift == 0)
      expect scene.contains("The speck is nearly gone.") == (shift == 6)
      expect scene.contains("The speck draws you down.") == (shift == 12)

      taken = told.ending.turns[depth - 1].moves.you.trick
      worn_off = told.ending.turns.get(depth - 3)?.moves.you.trick
      expect scene.contains("You draw in a drop of oil") == (taken == :oil)
      expect scene.contains("You catch hold of a falling speck") == (taken == :speck)
      expect scene.contains("The last of your oil") == (worn_off == :oil)
      expect scene.contains("The last of your speck") == (worn_off == :speck)
    }
  })
}

test "watch recalls every weight and place so far" {
  in_many_games(told => {
    var rows = List<Text>()
    for depth, chart in told.watches {
      cells = Diatom.all.map(who => {
        seen = if who == :you {
          "{told.ending.weight(depth, who)}"
        } else {
          told.ending.place(depth, who)
        }

        "{told.ending.star(depth, who)}{seen}"
      })

      rows.push("{if depth == 0 { "start" } else { "{depth}" }} {cells.join(" ")}")
      expect squeezed(chart).contains("Little Moon {rows.join(" ")} A star")
    }
  })
}

test "shells lists what each has won so far" {
  in_many_games(told => {
    for depth, chart in told.shells {
      entries = squeezed(chart).split('.').map(entry => Text(entry.trim()))
      for who in Diatom.all {
        won = told.ending.won(depth, who)
        entry = entries[Int(who)]
        expect entry.lower_ascii().starts_with("{names[Int(who)].lower_ascii()}:")
        expect entry.count(" of ") == won.size and won.all(worn => entry.contains(called(worn)))
      }
    }
  })
}

test "the seabed tells every purse, bid and trick" {
  in_many_games(told => {
    ending = told.ending
    var rows: List<Text> = ["purse"] + Diatom.all.map(who => "{ending.grains(0, who)}")
    for depth, turn in ending.turns {
      rows.push("{depth + 1}")
      for who in Diatom.all {
        move = turn.moves.of(who)
        bid = if move.bid == 0 { "pass" } else { "{move.bid}" }
        rows.push(squeezed("{ending.star(depth + 1, who)}{bid} {move.trick?.name else ""}"))
      }
    }

    rows += ["left"] + Diatom.all.map(who => "{ending.grains(12, who)}")
    expect squeezed(told.scenes[12]).contains("Little Moon {rows.join(" ")} A star")
  })
}

test "the microscope describes each shell, and rings just the finest" {
  in_many_games(told => {
    merits = Diatom.all.map(who => {
      won = told.ending.won(12, who)
      (largest_set(won), won.size, told.ending.grains(12, who))
    })

    paragraphs = told.scenes[12].split_text("\n\n").map(paragraph => squeezed(paragraph))
    verdict = paragraphs[paragraphs.size - 1]
    for at, who in Diatom.all {
      entry = paragraphs[paragraphs.size - 6 + at]
      (matched, _, grains) = merits[at]
      expect entry.starts_with("No. {at + 1} ({names[at]}):")
      expect told.ending.won(12, who).all(worn => entry.count(called(worn)) == 1)
      expect entry.contains("matching pair") == (matched == 2)
      expect entry.contains("set of three") == (matched == 3)
      expect entry.contains(if grains == 0 { "not a grain" } else { "with {grains} grain" })
      expect verdict.contains("No. {at + 1}") == (merits[at] == merits.max())
    }

    [.., second, best] = merits.sorted() else panic("there are five shells")
    expect verdict.contains(
      if second == best {
        "can't choose just one"
      } else if second.0 < best.0 {
        "One matching set is finer"
      } else if second.1 < best.1 {
        "with more ornaments"
      } else {
        "with more glass"
      }
    )
    expect verdict.contains("you are full of light") == (merits[0] == merits.max())
  })
}

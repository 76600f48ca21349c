// Plays whole seasons, and checks the points that the player is told against a plain model. The
// model reads the purses and shells from each fall's ending, and calls none of the game's scoring.
import random
import ./descent { Ending }
import ./diatoms { Diatom }
import ./ornaments { Shape, Stuff }
import ./season { Season }
import ./session { Session }
import ./test_helpers/text { squeezed }

const names: [Str; 5] = ["You", "Old Pillbox", "Needle", "Ribbon", "Little Moon"]

fn merit(ending: Ending, who: Diatom) -> (Int, Int, Int) {
  shell = ending.shells.of(who)
  sizes = Shape.all.map(shape => shell.ornaments.count(worn => worn.shape == shape))
    + Stuff.all.map(stuff => shell.ornaments.count(worn => worn.stuff == stuff))
  (sizes.max() else panic("there are shapes"), shell.ornaments.size, shell.grains)
}

fn has_ring(ending: Ending, who: Diatom) -> Bool {
  not Diatom.all.any(other => merit(ending, other) > merit(ending, who))
}

fn outdone(ending: Ending, who: Diatom) -> List<Diatom> {
  Diatom.all.filter(other => {
    ending.opening.of(other).grains > ending.opening.of(who).grains
      and merit(ending, other) < merit(ending, who)
  })
}

fn points(ending: Ending, who: Diatom) -> Int {
  outdone(ending, who).size + if has_ring(ending, who) { 5 } else { 0 }
}

fn total(endings: [Ending], who: Diatom) -> (Int, Int) {
  (endings.sum(ending => points(ending, who)), endings.count(ending => has_ring(ending, who)))
}

// Runs the check on the scene that ends each fall, with the endings so far.
fn after_many_falls(check: fn(Str, [Ending])) {
  for seed in 0..100 {
    var session = Session.season(Season(seed))
    var rng = random.stream(seed, 1)
    var endings = List<Ending>()
    for _ in 0..5 {
      var scene = ""
      while session.game().offer() is not none { scene = session.respond("{rng.below(22)}").text }

      endings.push(session.game().ending() else panic("the fall is over"))
      check(squeezed(scene), endings)
      if endings.size < 5 { _ = session.respond("next") }
    }
  }
}

test "after each microscope, everyone is told what they earned and why" {
  after_many_falls((scene, endings) => {
    ending = endings[endings.size - 1]
    for who in Diatom.all {
      verb = if who == :you { "earn" } else { "earns" }
      (_, some(rest)) = scene.cut_text(
        "{names[Int(who)]} {verb} {points(ending, who)} point"
      ) else {
        panic("{who}'s points aren't told in: {scene}")
      }

      why = rest.cut('.').0.lower_ascii()
      expect why.contains("5 for the ring") == has_ring(ending, who)
      expect Diatom.all.filter(other => why.contains(names[Int(other)].lower_ascii()))
        == outdone(ending, who)
    }
  })
}

test "the standings have every finished fall, with the leader first" {
  after_many_falls((scene, endings) => {
    order = Diatom.all.sorted_by(who => (total(endings, who), -Int(who))).reversed()
    rows = order.map(who => {
      cells = endings.map(ending => {
        star = if has_ring(ending, who) { "*" } else { "" }
        "{ending.opening.of(who).grains} +{points(ending, who)}{star}"
      })

      "{names[Int(who)]} {cells.join(" ")} {total(endings, who).1} {total(endings, who).0}"
    })

    expect scene.contains("Fall {endings.size} Rings Total {rows.join(" ")} Each fall")
  })
}

test "the closing scene comes after the fifth fall, and names just the winners" {
  after_many_falls((scene, endings) => {
    closing = scene.cut_text("what it was given.").1
    expect (closing is not none) == (endings.size == 5)
    if closing is some(told) {
      (winners, _) = told.cut_text(" the season, with ")
      best = Diatom.all.map(who => total(endings, who)).max()
      for who in Diatom.all {
        expect winners.contains(names[Int(who)]) == (total(endings, who) == best)
      }
    }
  })
}

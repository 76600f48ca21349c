// Five falls, played one after another.
import json { Json }
import random
import ./bands
import ./descent { Ending, OpeningGrains }
import ./diatoms { Each }
import ./fall_index { FallIndex, fall_count }
import ./game { Game }
import ./purse { Move }
import ./scoring { Score }

// What the player can do: move in a fall, or begin the next one.
pub type Step = move(Move) | next

pub Step is Json

pub type Phase = falling | waiting | over

// A step that doesn't belong in this phase.
pub data OutOfTurn {}

// Each fall is a Game of its own, which can't see the others or the standings.
pub type Season {
  pub readonly seed: Int,
  pub readonly chosen_purse: OpeningGrains?,
  pub readonly steps: List<Step> = [],
  pub readonly current: FallIndex = 0,
  games: List<Game>,
}
  claim @games.size == fall_count and bands.is_fair(@games.map(game => game.opening_grains()))

  // The player opens with exactly the purse that was asked for.
  claim if @chosen_purse is some(grains) { @games[0].opening_grains().you == grains }

  // The falls are played in order, and each to its end.
  claim every at, game in @games {
    (at >= @current or game.offer() is none) and (at <= @current or game.is_untouched())
  }

// All chance is settled here, so no move can change a later fall.
pub fn Season.new(seed: Int, chosen_purse: OpeningGrains? = none) -> Season {
  claim result.seed == seed and result.chosen_purse == chosen_purse and result.steps.is_empty()
  claim result.current == 0 and result.game().is_untouched()

  var rng = random.new(seed), games = List<Game>()
  var dealt = bands.deal(edit rng)
  if chosen_purse is some(grains) { dealt = bands.with_first_purse(dealt, grains) }
  for at, purses in dealt {
    invariant games.size == at and every done in 0..at {
      games[done].opening_grains() == dealt[done] and games[done].is_untouched()
    }

    games.push(Game.starting_with(purses, edit rng))
  }

  Season { seed, chosen_purse, games }
}

// The fall that's being played, or else the one that has just ended.
pub fn Season.game(self) -> read Game { @games[@current] }

// What the player opened the first fall with, whether it was chosen or dealt.
pub fn Season.first_purse(self) -> Int {
  claim result == @games[0].opening_grains().you

  @games[0].your_view().opening.own_weight
}

pub fn Season.phase(self) -> Phase {
  if @game().offer() is not none { return :falling }
  if @current < fall_count - 1 { :waiting } else { :over }
}

pub spec fn Season.allows(self, step: Step) -> Bool {
  match step {
    :move(move) => @phase() == :falling and @game().your_view().purse.refusal(move) is none
    :next => @phase() == :waiting
  }
}

// Whether this is `before` after exactly this step. No other fall is touched, so a later one is
// still as it was dealt.
pub spec fn Season.follows(self, before: Season, step: Step) -> Bool {
  @seed == before.seed
    and @chosen_purse == before.chosen_purse
    and @steps == before.steps + [step]
    and match step {
      :move(move) => @current == before.current
        and @game().follows(before.game(), move)
        and every at in 0..fall_count { at == @current or @games[at] == before.games[at] }
      :next => @current == before.current + 1 and @games == before.games
    }
}

// Fails with OutOfTurn, or with a Refusal of the move.
pub fn Season.play(edit self, step: Step) {
  claim succeeds == (old self).allows(step)
  claim if succeeds { @follows(old self, step) } else { identical(self, old self) }

  match (step, @phase()) {
    (:move(move), :falling) => @games[@current].play(move)
    (:next, :waiting) => @current += 1
    else => fail OutOfTurn {}
  }

  @steps.push(step)
}

// The scores of the finished falls, in order.
pub fn Season.scores(self) -> List<Each<Score>> {
  claim result.size == @current + if @phase() == :falling { 0 } else { 1 }
  claim every at, scores in result {
    @games[at].ending() is some(ending) and scores == scores_of(ending)
  }

  finished = @current + if @phase() == :falling { 0 } else { 1 }
  @games[..finished].map(game => scores_of(game.ending() else panic("this fall has ended")))
}

fn scores_of(ending: Ending) -> Each<Score> {
  Each.by(
    who => scoring.score(Each.by(owner => ending.opening.of(owner).grains), ending.shells, who)
  )
}

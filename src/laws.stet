// What holds over a whole descent, stated from the record of moves and winners alone.
part of descent

spec fn paid(turn: Turn, who: Diatom) -> Int {
  if turn.winner == who { turn.moves.of(who).bid } else { 0 }
}

// A diatom has the glass that it was dealt, less its winning bids.
spec fn true_weight(opening: Each<Purse>, turns: [Turn], who: Diatom) -> Int {
  opening.of(who).grains - turns.sum(turn => paid(turn, who))
}

// A trick counts for 12 grains after the auction that it's taken at, and for 6 after the next.
spec fn trick_weight(turns: [Turn], who: Diatom) -> Int {
  12 * pull(turns, turns.size - 1, who) + 6 * pull(turns, turns.size - 2, who)
}

spec fn pull(turns: [Turn], at: Int, who: Diatom) -> Int {
  if at < 0 or at >= turns.size { return 0 }
  match turns[at].moves.of(who).trick {
    none => 0
    some(:oil) => -1
    some(:speck) => 1
  }
}

// At every depth so far, everyone weighed their true weight plus any trick, and nothing else.
pub proof fn sinking_follows_weight(descent: Descent, depth: Int, who: Diatom) {
  require 0 <= depth <= descent.turns.size

  spec turns = descent.turns[..depth]
  spec held = purses_after(descent.opening, turns).of(who)
  claim held.grains == true_weight(descent.opening, turns, who)
  claim held.weight() == true_weight(descent.opening, turns, who) + trick_weight(turns, who)

  if depth > 0 { sinking_follows_weight(descent, depth - 1, who) }
}

spec fn Descent.is_seen_truly(self, depth: Int, who: Diatom) -> Bool {
  require 0 <= depth <= @turns.size

  purses_after(@opening, @turns[..depth]).of(who).weight()
    == true_weight(@opening, @turns[..depth], who)
}

// In any game, at least one of any three sightings in a row is at a diatom's true weight.
pub proof fn patience_shows_the_truth(descent: Descent, depth: Int, who: Diatom) {
  require 0 <= depth <= descent.turns.size - 2

  claim descent.is_seen_truly(depth, who)
    or descent.is_seen_truly(depth + 1, who)
    or descent.is_seen_truly(depth + 2, who)

  // If the purse holds the true weight at the first sighting, the next two turns settle the rest.
  sinking_follows_weight(descent, depth, who)
}

// The ornaments that a view credits to a diatom are those that it really won.
proof fn sales_match_winnings(sales: [Sale], turns: [Turn], who: Diatom) {
  require sales.size == turns.size
  require every at, turn in turns {
    sales[at].ornament == turn.ornament and sales[at].winner == turn.winner
  }

  claim sales.filter(sale => sale.winner == who).map(sale => sale.ornament) == winnings(turns, who)

  if turns.size > 0 {
    sales_match_winnings(sales[..sales.size - 1], turns[..turns.size - 1], who)
  }
}

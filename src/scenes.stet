// Puts together the scenes of one fall, whether it's played alone or in a season.
import ./charts
import ./epilogue
import ./game { Game }
import ./story
import ./wording { wrapped }
import ./fall_index { FallIndex }

pub const introduction = "THE WEIGHT OF GLASS\n\n"
  + "You are a diatom, and you have begun to sink. Four others are going the same way: Old "
  + "Pillbox, who has done everything before; Needle, who cannot bear being last; shy Ribbon; "
  + "and Little Moon, who watches. Each of you carries a secret store of 40 to 60 grains of "
  + "glass.\n\n"
  + "At each of twelve depths an ornament is offered, and you all make a sealed bid. Gather a "
  + "matching set, alike in shape (rims, say) or in stuff (pores, say). Glass is weight, so the "
  + "rich sink below you and the poor float above, unless they are bluffing.\n\n"
  + "Early ornaments usually fetch 8 to 17 grains, and the rich bid more. Type a bid such as 14, "
  + "or pass. Type 14 oil to seem poorer afterward, or 14 speck to seem richer. Type watch to "
  + "recall who floated where, and help for the rest."

pub const help = """
  17        bid 17 grains
  pass      bid nothing
  17 oil    bid (or pass), and hold a drop of oil to seem poor
  17 speck  bid (or pass), and cling to a speck to seem rich
  shells    see what everyone has won
  watch     recall where everyone floated at each depth
  quit      stop here

  The highest bid wins, and only the winner pays. A tie goes to whoever is lower
  in the water. Ornaments weigh nothing, so a winner rises by the price.

  "Just" above or below means 1 to 5 grains, "well" 6 to 15, and "far" more.
  A trick shifts you by 12 grains after this auction, by 6 after the next, and
  then is gone. Only then can you take another. Your rivals read the water as
  you do, so bluff one depth before the ornament that you want.

  The largest set that shares a shape (rim, spiral, star, fan) or a stuff
  (spines, pores, ribs, beads) wins. Ties go to more ornaments, then more glass.
  Twelve of the sixteen ornaments are offered, and none of them twice.
  """

// What a single fall begins with.
pub fn opening(game: Game) -> Text {
  require game.offer() is not none

  "{wrapped(introduction)}\n\n{first_scene(game)}"
}

// Where everyone floats before the first auction, and the first offer.
pub fn first_scene(game: Game) -> Text {
  require game.offer() is not none

  "{story.positions(game.your_view().opening, none, 0)}\n\n{next_offer(game)}"
}

pub fn next_offer(game: Game) -> Text {
  require game.offer() is not none

  view = game.your_view()
  offer = game.offer() else panic("the fall goes on")
  "{story.offering(view, offer)}\n\n{story.prompt(view.purse)}"
}

// The seabed, and then this slide under the microscope.
pub fn last_scene(game: Game, slide: FallIndex) -> Text {
  require game.offer() is none

  ending = game.ending() else panic("the fall has ended")
  "{charts.confessions(ending)}\n\n{epilogue.under_the_microscope(ending.shells, slide)}"
}

# The Weight of Glass

A quiet auction among sinking diatoms, played a line at a time in the terminal. Everyone's purse is
secret, but glass is weight, and where a diatom floats gives it away.

    stet build             # writes tmp/main
    tmp/main               # a new fall
    tmp/main --seed 7      # the same fall every time

## How to play
You and four companions each start with 40 to 60 grains. At each of twelve depths an ornament is
offered, and you can glimpse the next. After each sealed auction you learn who won, and who floats
just (1 to 5 grains), well (6 to 15) or far above or below you. Prices stay secret until the seabed.

| Type | To |
|-|-|
| `17` or `pass` | bid, or not. Only the winner pays, and a tie goes to whoever is lower in the water |
| `17 oil`, `pass oil` | also seem 12 grains poorer after this auction, and 6 after the next |
| `17 speck`, `pass speck` | seem richer in the same way |
| `watch` | recall where everyone floated at each depth |
| `shells` | see what everyone has won |
| `help`, `quit` | read the rules, or stop |

An ornament is a rim, spiral, star or fan, made of spines, pores, ribs or beads. The largest set
that shares a shape or a stuff wins. Ties go to more ornaments, and then to more glass left.

## What's proved
- A diatom's weight is its glass plus its trick, and the lighter of two always floats above.
- Tricks wear off: of any three sightings in a row, at least one is at a diatom's true weight.
- Nobody outbid the winner. The winner pays exactly the bid, nobody else pays, and nobody bids glass
  that they don't have.
- What a diatom knows of the others depends only on who won what and where they floated. A rival's
  move comes from that, its own purse, the ornaments in sight and a whim settled at the deal, and
  never from your sealed bid.
- Old Pillbox bids over 16 only just after taking oil. He takes it only if he'll keep 18 grains, and
  then bids at least that. With nobody above her, Needle bids nothing, and clings to a speck if she
  can. Ribbon never bluffs.
- Some shell is always chosen, and no other has a larger matching set.
- The game changes only for a line that's read as a move which the rules allow.

## What's only tested
- Reading your commands, the deal, and all of the prose and charts, including that they report the
  game truly.
- Which ornaments match, and that each shell ends with the ornaments that it won.
- The rivals' guesses and prices, and their other habits (NOTES.md has them, and spoils them).
- Balance, over 3,000 seeded games with simple strategies. Watching wins a little more often than
  ignoring the water or always bidding the same, bluffing wins more again, and each rival wins 15 to
  30 games in a hundred.

Arithmetic and indexes that aren't proved safe are checked as the game runs.

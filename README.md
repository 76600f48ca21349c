# The Weight of Glass

A quiet auction among sinking diatoms, played a line at a time in the terminal. Everyone's purse is
secret, but glass is weight, and where a diatom floats gives it away.

    stet build             # writes tmp/main
    tmp/main               # a new fall
    tmp/main --seed 7      # the same fall every time

## How to play
You and four companions each start with 40 to 60 grains. At each of twelve depths an ornament is
offered, and you can glimpse the next. After each sealed auction you learn who won, and who floats
just (1 to 5 grains), well (6 to 15) or far above or below you. Prices stay secret until the seabed.

| Type | To |
|-|-|
| `17` or `pass` | bid, or not. Only the winner pays, and a tie goes to whoever is lower in the water |
| `17 oil`, `pass oil` | also seem 12 grains poorer after this auction, and 6 after the next |
| `17 speck`, `pass speck` | seem richer in the same way |
| `watch` | recall where everyone floated at each depth |
| `shells` | see what everyone has won |
| `help`, `quit` | read the rules, or stop |

An ornament is a rim, spiral, star or fan, made of spines, pores, ribs or beads. The largest set
that shares a shape or a stuff wins. Ties go to more ornaments, and then to more glass left.

## What's proved
These hold for every seed and whatever you type.

- **The deal.** Everyone starts with 40 to 60 grains and no trick. Twelve ornaments are offered,
  none twice, and the one that you glimpse is the one that comes next.
- **Sinking.** At every depth a diatom weighs the glass that it was dealt, less its winning bids,
  plus its trick. Every sighting, new or remembered, has the watcher's own weight and the others'
  places by those weights. Of any three sightings in a row, at least one is at a diatom's true
  weight.
- **Auctions.** Nobody outbid the winner, a pass never wins, and a tie goes to whoever was lower.
  The winner pays exactly the bid, nobody else pays, and nobody bids glass that they don't have.
- **Dead heats.** One of 60 currents settles a tie in both bid and weight, and everyone who is tied
  wins by just as many of them.
- **Rivals know only what they could observe.** A rival makes the same move in any two games with
  the same winners, sightings and ornaments in sight, if its own purse, tricks and whim were alike.
  Your sealed bid plays no part, and whims don't change after the deal.
- **You know no more.** Until the seabed, two games that look alike to you are told in the same
  words.
- **Habits.** Old Pillbox bids 18 or more just after taking oil, and 16 or less at any other time.
  When nobody weighs less than Needle, she bids nothing and clings to a speck if she can, and she
  bluffs at no other time. Ribbon never bluffs. Little Moon's only trick is a speck, which she takes
  with every bid of 18 or more that she can.
- **What sets a habit off.** Given how much each shell wants an ornament and what that is worth, Old
  Pillbox takes oil, Ribbon gives way and Little Moon spoils a set as NOTES.md says (it spoils them
  for you, too).
- **Prices.** Before any habit changes it, a rival's bid beats the bid that it expects, or else is
  at least what the ornament is worth to it.
- **The choice.** Each shell ends with just the ornaments that it won and the glass that it didn't
  spend. Some shell is always chosen, and the chosen are exactly those that no other beats on its
  largest set, then its ornaments, then its glass.
- **Your moves.** Words are read as a move exactly when they spell it. A move that the rules allow
  is played once, with that bid and that trick, and no other line changes the game. Only the word
  `quit` or the seabed brings a last reply.
- **No crashes.** No index, sum or assumption in the program can fail. That leaves out running out
  of memory, and output that can't be written.

## What's only tested
- That the prose and charts report the game truly, including the verdict. The proofs stop at the
  game's own record, before it's handed on to be told. What's printed is compared with a plain model
  over 150 whole games.
- Splitting a line into lower-case words, and `watch`, `shells` and `help`. That one wrong key never
  quits.
- The command itself: that it hands on each line, prints each reply and nothing more but the seed,
  repeats a seed's game and exits with the right code.
- Chance: that whims are unrelated to your purse, and that the seeds draw the currents evenly
  enough to give everyone in a dead heat the same chance.
- How much a shell wants an ornament and what that is worth, what the rivals guess and expect, that
  they make their usual bid when no habit applies, and who is fooled by a trick.
- Balance, over 3,000 seeded games. One simple strategy wins a little more often if it watches the
  water, and more again if it bluffs, and each rival wins 15 to 30 games in a hundred against it.
  That doesn't show that watching is the best way to play. Always bidding 16 does about as well, and
  well-chosen bids that ignore the water do better (see NOTES.md).

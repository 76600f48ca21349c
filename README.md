# The Weight of Glass

A quiet auction among sinking diatoms, played a line at a time in the terminal. Everyone's purse is
secret, but glass is weight, and where a diatom floats gives it away.

    stet build             # writes tmp/main
    tmp/main               # a new fall
    tmp/main --seed 7      # the same fall every time

## How to play
You and four companions each start with 40 to 60 grains. At each of twelve depths an ornament is
offered, and you can glimpse the next. After each sealed auction you learn who won, and who floats
just (1 to 5 grains), well (6 to 15) or far above or below you. Prices stay secret until the seabed.

| Type | To |
|-|-|
| `17` or `pass` | bid, or not. Only the winner pays, and a tie goes to whoever is lower in the water |
| `17 oil`, `pass oil` | also seem 12 grains poorer after this auction, and 6 after the next |
| `17 speck`, `pass speck` | seem richer in the same way |
| `watch` | recall where everyone floated at each depth |
| `shells` | see what everyone has won |
| `help`, `quit` | read the rules, or stop |

An ornament is a rim, spiral, star or fan, made of spines, pores, ribs or beads. The largest set
that shares a shape or a stuff wins. Ties go to more ornaments, and then to more glass left.

## What's proved
These hold for every seed and whatever you type.

- **The deal.** Everyone starts with 40 to 60 grains and no trick. Twelve ornaments are offered,
  none twice, and the one that you glimpse is the one that comes next.
- **Sinking.** At every depth a diatom weighs the glass that it was dealt, less its winning bids,
  plus its trick. Every sighting, new or remembered, has the watcher's own weight and the others'
  places by those weights. Of any three sightings in a row, at least one is at a diatom's true
  weight.
- **Auctions.** Nobody outbid the winner, a pass never wins, and a tie goes to whoever was lower.
  The winner pays exactly the bid, nobody else pays, and nobody bids glass that they don't have.
- **Dead heats.** One of 60 currents settles a tie in both bid and weight, and everyone who is tied
  wins by just as many of them.
- **Rivals know only what they could observe.** A rival makes the same move in any two games with
  the same winners, sightings and ornaments in sight, if its own purse, tricks and whim were alike.
  Your sealed bid plays no part, and whims don't change after the deal.
- **You know no more.** Until the seabed, two games that look alike to you are told in the same
  words.
- **Habits.** Old Pillbox bids 18 or more just after taking oil, and 16 or less at any other time.
  When nobody weighs less than Needle, she bids nothing and clings to a speck if she can, and she
  bluffs at no other time. Ribbon never bluffs. Little Moon's only trick is a speck, which she takes
  with every bid of 18 or more that she can.
- **What sets a habit off.** Given how much each shell wants an ornament and what that is worth, Old
  Pillbox takes oil, Ribbon gives way and Little Moon spoils a set as NOTES.md says (it spoils them
  for you, too).
- **Prices.** Before any habit changes it, a rival's bid beats the bid that it expects, or else is
  at least what the ornament is worth to it. Apart from its whim, it's at most a tenth over that
  worth.
- **The choice.** Each shell ends with just the ornaments that it won and the glass that it didn't
  spend. Some shell is always chosen, and the chosen are exactly those that no other beats on its
  largest set, then its ornaments, then its glass.
- **Your moves.** Words are read as a move exactly when they spell it. A move that the rules allow
  is played once, with that bid and that trick, and no other line changes the game. Only the word
  `quit` or the seabed brings a last reply.
- **No crashes.** No index, sum or assumption in the program can fail. That leaves out running out
  of memory, and output that can't be written.

## What's only tested
- That the prose and charts report the game truly, including the verdict. The proofs stop at the
  game's own record, before it's handed on to be told. What's printed is compared with a plain model
  over 150 whole games.
- Splitting a line into lower-case words, and `watch`, `shells` and `help`. That one wrong key never
  quits.
- The command itself: that it hands on each line, prints each reply and nothing more but the seed,
  repeats a seed's game and exits with the right code.
- Chance: that whims are unrelated to your purse, and that the seeds draw the currents evenly
  enough to give everyone in a dead heat the same chance.
- How much a shell wants an ornament and what that is worth, what the rivals guess and expect, that
  they make their usual bid when no habit applies, and who is fooled by a trick.
- That each flourish suits the number of diatoms, and that the opening's prices are true.
- The balance below.

## Balance
Three players measure whether watching pays. None of them bluffs, or sees more than you're shown.
Each estimates the rivals' purses, foresees their bids from their habits, and weighs that against
its own purse, the depth, the shells and the ornaments in sight.

- The **blind player** never looks at the water, and estimates purses from who won what.
- The **patient watcher** also uses every sighting so far, and allows for each rival's trick.
- The **trusting watcher** bids by the patient one's rules, but believes the latest sighting.

These are their wins on seeds 0 to 19,999, which weren't used for tuning. A shared win counts.

| Player | Wins in a hundred |
|-|-:|
| The best fixed bid from 1 to 60, which is 14 | 19.8 |
| 16 for a first, 18 for a pair, everything for more or the last, or else 14 | 17.5 |
| Blind player | 34.7 |
| Trusting watcher | 37.2 |
| Patient watcher | 44.5 |
| Patient watcher who takes oil on glimpsing a match | 46.2 |
| The same with a speck | 46.6 |

Against the patient watcher, Old Pillbox wins 13.0, Needle 16.9, Ribbon 15.3 and Little Moon 16.2.

The blind player's 120 weights and the patient watcher's each came from the same search, of 6.5
million games. If the rivals change, search again, and put the rows in tools/balance/found.stet.

    stet build tools/balance/main.stet -o tmp/search
    tmp/search --sight blind      # about ten minutes on four cores
    tmp/search --sight patient
    stet build slow/balance.stet -o tmp/balance
    tmp/balance                   # prints the rates above

A far larger search finds a better blind player. As a check, a neural network was once trained on a
separate copy of the rules, and won 40.8 games in a hundred there. It isn't kept in this project.
Counting it as the blind player, two figures in NOTES.md are just missed: the limit of 40, and the
lead of 4, which is then 3.7. Trained in the same way to watch patiently, it won 49.5.

# The Weight of Glass

A quiet auction among sinking diatoms, played a line at a time in the terminal. Everyone's purse is
secret, but glass is weight, and where a diatom floats gives it away.

    stet build                      # writes tmp/main
    tmp/main                        # a new fall
    tmp/main --seed 7               # the same fall every time
    tmp/main --seed 7 --purse 40    # that fall again, but you open with 40 grains
    tmp/main --season               # five falls, dealt fairly, which --seed also repeats
    tmp/main --season --keep dive   # the same, kept in the file dive and resumed from it

## How to play
You and four companions each start with 40 to 60 grains. At each of twelve depths an ornament is
offered, and you can glimpse the next. After each sealed auction you learn who won, and who floats
just (1 to 5 grains), well (6 to 15) or far above or below you. Prices stay secret until the seabed.

| Type | To |
|-|-|
| `17` or `pass` | bid, or not. Only the winner pays, and a tie goes to whoever is lower in the water |
| `17 oil`, `pass oil` | also seem 12 grains poorer after this auction, and 6 after the next |
| `17 speck`, `pass speck` | seem richer in the same way |
| `watch` | recall where everyone floated at each depth |
| `shells` | see what everyone has won |
| `help`, `quit` | read the rules, or stop |

A line counts only once it has its line end, LF or CR LF, whether it comes from a terminal, a file
or a pipe. If the input ends in the middle of one, the game says that it wasn't played, and stops.

Leaving by `quit`, Ctrl-D or Ctrl-C prints a closing line, with the options that give the same game
again. Ctrl-C drops anything half typed, and the program ends as interrupted.

If any of a game's output can't be written, it plays no further line, says so on standard error and
exits with 2. A move that was saved just before its result failed to print stays saved. A closed
pipe ends the game at once, with no message.

An ornament is a rim, spiral, star or fan, made of spines, pores, ribs or beads. The largest set
that shares a shape or a stuff wins. Ties go to more ornaments, and then to more glass left.

## Seasons
A season is five falls. Purses come in five bands: 40 to 43, 44 to 47, 48 to 52, 53 to 56, and 57 to
60. Each fall deals one purse from each band, and each diatom gets each band once.

A chosen shell earns a ring, worth 5 points, even if it's shared. Everyone also earns 1 point for
each companion who began that fall richer and ended with a strictly worse shell. The most points
wins the season, then the most rings, and those still equal share it. Type `standings` at any prompt
to see the finished falls, and `next` between falls to go on.

With `--keep FILE`, each move is saved before its result is shown, so you can quit or kill the
program at any time, and give the same command to resume. The file is JSON, with the seed, any
purse that you chose and your moves. If it can't be resumed or saved, the program says why and exits
with 2.

## Choosing your purse
`--purse N` opens the game with N grains for you, from 40 to 60, and the closing line repeats it. In
a single fall, all else is as the seed usually deals it.

In a season, N is your purse in the first fall, and you still get each band once: the fall in which
the seed would have given you N's band trades its purses with the first. The ornaments come in their
usual order. A kept season remembers N, and refuses any `--purse` but your first purse in it.

## What's proved
These hold for every seed, any `--purse` and whatever you type, in a single fall and in each fall
of a season. The proofs are about the game's own record of what happens. Reading your options and
lines, printing that record truly, and reading and writing the file are only tested.

- **The deal.** Everyone starts with 40 to 60 grains and no trick. Twelve ornaments are offered,
  none twice, and the one that you glimpse is the one that comes next.
- **A chosen purse.** With `--purse N`, you open the fall or the season with exactly N grains. A
  kept season that you opened with any other amount isn't resumed.
- **Sinking.** At every depth a diatom weighs the glass that it was dealt, less its winning bids,
  plus its trick. Who floats above or below whom, and how far, follows from those weights alone. Of
  any three sightings in a row, at least one shows a diatom's true weight.
- **Auctions.** Nobody outbid the winner, a pass never wins, and a tie goes to whoever was lower.
  The winner pays exactly the bid, nobody else pays, and nobody bids glass that they don't have.
- **Dead heats.** A tie in both bid and weight is settled by the current, which is one of 60. Those
  who are tied each win with an equal share of the 60.
- **Rivals know only what they could observe.** A rival makes the same move in any two games with
  the same winners, sightings and ornaments in sight, if its own purse, tricks and whim were alike.
  (A whim is a small random addition to its bid, fixed at the deal.) Your sealed bid plays no part.
- **You know no more.** Until the seabed, two games that look alike to you are told in the same
  words. In a season, that's proved of the replies during a fall, but not of the scene that opens a
  fall or resumes it.
- **Habits.** Old Pillbox bids 18 or more just after taking oil, and 16 or less at any other time.
  When nobody weighs less than Needle, she bids nothing and clings to a speck if she can, and she
  bluffs at no other time. Ribbon never bluffs. Little Moon's only trick is a speck, which she takes
  with every bid of 18 or more that she can.
- **What sets a habit off.** Old Pillbox takes oil, Ribbon gives way and Little Moon bids to spoil a
  set when NOTES.md says that they do. (Don't look if you'd rather find out by playing.) How they
  judge who wants an ornament, and what it's worth, is only tested.
- **Prices.** A rival's usual bid beats the highest bid that it expects, or else is at least what
  the ornament is worth to it. Apart from its whim, it's at most a tenth over that worth. That a
  rival really makes this bid, when no habit applies, is only tested.
- **The choice.** Each shell ends with just the ornaments that it won and the glass that it didn't
  spend. Some shell is always chosen, and the chosen are exactly those that no other beats on its
  largest set, then its ornaments, then its glass.
- **Your moves.** A move that you type is played once, with that bid and that trick, if the rules
  allow it. No other line changes a fall. No line ends the game early but the word `quit`.
- **A season's deal.** Everyone is dealt each band exactly once, and no two share a band in a fall.
  A move changes no fall but its own. Only the word `next` begins another, and only between falls.
- **Points.** Given a fall's purses and shells, everyone earns just what "Seasons" says, and a
  chosen shell earns more than any that isn't. Only finished falls are scored. Someone always wins
  the season, and the winners are exactly those whom nobody beats on points, and then on rings.
- **Keeping a season.** The text that a season is saved as reads back as exactly that season.
  Without `--keep`, no file is written. With it, each move is saved before you see its result. The
  proved part of that is that a save is tried, and that the move gets no reply if the save reports
  a failure. That the move is really on the disk before anything is shown is only tested.
- **Stopping early.** The game gets a line only once a line end has arrived, and asks for one only
  if its latest print was written. A kept season is never saved twice without a print being written
  in between. That the line is just what came before its end, and that the print is the move's own
  result, is only tested.
- **No crashes.** No index, sum or assumption in the program can fail. That leaves out running out
  of memory.

## What's only tested
- That the prose and charts report the game truly, including the verdict. What's printed is compared
  with a plain model over 150 whole games. So are the earnings, the standings and the closing scene,
  over 100 seasons, which also checks that each fall is scored by its own purses and shells.
- Splitting a line into lower-case words, and `watch`, `shells`, `standings` and `help`. That one
  wrong key never quits.
- The command itself: that it hands on each line, prints each reply and nothing more but the closing
  line, repeats a game from that line's options and exits with the right code.
- What's said and kept when the input is cut at any byte, when any print fails, and whenever Ctrl-C
  comes. That leaving gives you the closing line. Ctrl-C and Ctrl-D are also tried at a real
  terminal, by a script that needs Python 3.
- That `--purse` is read and handed to the deal, and that it changes no more than is said above.
- The file itself: that a kill, a power cut or a failing disk leaves a season that resumes with
  every move that you saw, that a second run can't overwrite the first, and that a bad file is
  refused and left alone. What's shown on resuming.
- Chance: that whims are unrelated to your purse, and that the seeds draw the currents evenly
  enough to give everyone in a dead heat the same chance. That a season's arrangement of bands, and
  each amount in its band, is drawn evenly, and with `--purse`, from the arrangements that fit it.
- What the rivals guess about purses and expect others to bid, and who is fooled by a trick.
- That each flourish suits the number of diatoms, and that the opening's prices are true.
- The balance below.

## Balance
Three players measure whether watching pays. None of them bluffs, or sees more than you're shown.
Each estimates the rivals' purses, foresees their bids from their habits, and weighs that against
its own purse, the depth, the shells and the ornaments in sight.

- The **blind player** never looks at the water, and estimates purses from who won what.
- The **patient watcher** also uses every sighting so far, and allows for each rival's trick.
- The **trusting watcher** bids by the patient one's rules, but believes the latest sighting.

These are their wins on seeds 0 to 19,999, which weren't used for tuning. A shared win counts, and
no purse is chosen.

| Player | Wins in a hundred |
|-|-:|
| The best fixed bid from 1 to 60, which is 14 | 19.8 |
| 16 for a first, 18 for a pair, everything for more or the last, or else 14 | 17.5 |
| Blind player | 34.7 |
| Trusting watcher | 37.2 |
| Patient watcher | 44.5 |
| Patient watcher who takes oil on glimpsing a match | 46.2 |
| The same with a speck | 46.6 |

Against the patient watcher, Old Pillbox wins 13.0, Needle 16.9, Ribbon 15.3 and Little Moon 16.2.

These are their wins in the 4,000 seasons on seeds 0 to 3,999, again counting a shared win. They bid
by the same rules, with no new search, and make no use of the bands or the standings.

| Player | Seasons won in a hundred |
|-|-:|
| Always bidding 14, or all that's left | 30.7 |
| Blind player | 48.2 |
| Trusting watcher | 53.6 |
| Patient watcher | 66.5 |

The blind player's 120 weights and the patient watcher's each came from the same search, of 6.5
million games. If the rivals change, search again, and put the rows in tools/balance/found.stet.

    stet build tools/balance/main.stet -o tmp/search
    tmp/search --sight blind      # about ten minutes on four cores
    tmp/search --sight patient
    stet build slow/balance.stet -o tmp/balance
    tmp/balance                   # prints the rates above

A far larger search finds a better blind player. As a check, a neural network was once trained on a
separate copy of the rules, and won 40.8 games in a hundred there. It isn't kept in this project.
Counting it as the blind player, two figures in NOTES.md are just missed: the limit of 40, and the
lead of 4, which is then 3.7. Trained in the same way to watch patiently, it won 49.5.

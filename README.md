# The Weight of Glass

The Weight of Glass is a quiet auction game that you play a line at a time in the terminal. You are
a diatom, sinking to the seabed with four companions, and you all bid grains of glass for ornaments
to wear on your shells. Everyone's purse is secret, but glass is weight, so where a diatom floats
gives it away.

## Building and starting
The game is written in Stet. The first command below builds it as `tmp/main`, and each of the others
starts a game. One trip to the seabed is called a fall, and five falls make a season.

    stet build
    tmp/main                        # a new fall
    tmp/main --seed 7               # the same fall every time
    tmp/main --seed 7 --purse 40    # that fall again, but you open with 40 grains
    tmp/main --season               # a season, which --seed also repeats
    tmp/main --season --keep dive   # a season that's kept in the file dive, and resumed from it

## An example
Run `tmp/main --seed 7`, and type `20 oil` at the first prompt and `quit` at the second. After a
short introduction, the screen shows this:

    Old Pillbox drifts well above you, edged with sun.
    Needle hangs just below you, in your small shadow.
    Ribbon and Little Moon turn well below you, green with distance.

    ~ 5 meters down (1 of 12) ~
    The sun lies in pieces on the roof of the sea. Every piece finds you.

    Here is a fan of pores, fine enough to sieve the light.
    Farther down glimmers a rim of pores.

    You have 54 grains. Your bid? (You may add oil or speck.)
    20 oil

    The fan of pores is yours, for 20 grains. It fits as if it had grown there.
    You draw in a drop of oil, and grow light.

    Old Pillbox, Needle, Ribbon and Little Moon hang far below you, sparks in the
    deep.

    ~ 20 meters down (2 of 12) ~
    Red is the first color to leave. Nobody sees it go.

    Here is a rim of pores, a ring of windows for a round house. It would make a
    pair for you.
    Farther down glimmers a rim of beads.

    You have 34 grains. The oil holds you up. Your bid?
    quit
    You let go, and the water carries you on.

    To fall this way again, use --seed 7

## How to play
You win by ending with the largest matching set. An ornament is a rim, spiral, star or fan, made of
spines, pores, ribs or beads, and the ornaments in a set share a shape or a stuff. Ties go to the
shell with more ornaments, and then to the one with more glass left.

Everyone starts with 40 to 60 grains. At each of twelve depths an ornament is offered, and you can
glimpse the next. Everyone makes a sealed bid, and the highest bidder pays it and takes the
ornament. A tied bid goes to whoever is lower in the water.

After each auction you learn who won, and who floats just (1 to 5 grains), well (6 to 15) or far
above or below you. The rich sink and the poor rise, unless they are bluffing with a trick. What the
others paid stays secret until the seabed.

| Type | To |
|-|-|
| `17` or `pass` | bid 17 grains, or nothing |
| `17 oil`, `pass oil` | also seem 12 grains poorer after this auction, and 6 after the next |
| `17 speck`, `pass speck` | seem richer in the same way |
| `watch` | recall where everyone floated at each depth |
| `shells` | see what everyone has won |
| `help`, `quit` | read the rules, or stop |

### Seasons
In a season, purses come in five bands: 40 to 43, 44 to 47, 48 to 52, 53 to 56, and 57 to 60. Each
fall deals one purse from each band, and each diatom gets each band once.

The shell that wins a fall earns a ring, worth 5 points, even if it's shared. Everyone also earns 1
point for each companion who began that fall richer and ended with a strictly worse shell. The most
points wins the season, then the most rings, and those still equal share it. Type `standings` at any
prompt to see the finished falls, and `next` between falls to go on.

### Keeping a season
With `--keep FILE`, each move is saved before its result is shown, so you can quit or kill the
program at any time, and give the same command to resume. Without it, nothing is written. The file
is JSON, with the seed, any purse that you chose and your moves. If it can't be resumed or saved,
the program says why and exits with 2.

### Choosing your purse
`--purse N` opens the game with N grains for you, where N is a whole number from 40 to 60. In a
single fall, all else is as the seed usually deals it.

In a season, N is your purse in the first fall, and you still get each band once: the fall in which
the seed would have given you N's band trades its purses with the first. The ornaments come in their
usual order. A kept season remembers N, and refuses any `--purse` but your first purse in it.

### Stopping
Leaving by `quit`, Ctrl-D or Ctrl-C prints a closing line, with the options that give the same game
again. Ctrl-C drops anything half typed, and the program ends as interrupted.

A line counts only once it has its line end, LF or CR LF, whether it comes from a terminal, a file
or a pipe. If the input ends in the middle of one, the game says that it wasn't played, and stops.

If any of a game's output can't be written, it plays no further line, says so on standard error and
exits with 2. A move that was saved just before its result failed to print stays saved. A closed
pipe ends the game at once, with no message.

## What's proved
`stet prove --thorough` proves everything in this section for every seed, any `--purse` and whatever
you type, in a single fall and in each fall of a season. These proofs are about the game's own
record of what happens, and not about the words that report it.

- **The deal.** Everyone starts with 40 to 60 grains and no trick. Twelve ornaments are offered,
  none twice, and the one that you glimpse is the one that comes next.
- **A chosen purse.** A fall or a season that's dealt with your chosen purse opens with exactly that
  many grains. A kept season that you opened with any other amount isn't resumed.
- **Sinking.** At every depth a diatom weighs the glass that it was dealt, less its winning bids,
  plus its trick. Who floats above or below whom, and how far, follows from those weights alone. Of
  any three sightings in a row, at least one shows a diatom's true weight.
- **Auctions.** Nobody outbids the winner, a pass never wins, and a tie goes to whoever was lower.
  The winner pays exactly the bid, nobody else pays, and nobody bids glass that they don't have.
- **Dead heats.** A tie in both bid and weight is settled by the current, which is one of 60. Those
  who are tied each win with an equal share of the 60.
- **Rivals know only what they could observe.** A rival makes the same move in any two games with
  the same winners, sightings and ornaments in sight, if its own purse, tricks and whim were alike.
  (A whim is a small random addition to its bid, fixed at the deal.) Your sealed bid plays no part.
- **You know no more.** Until the seabed, two falls that look alike to you answer each line in the
  same words. Two single falls that look alike also open in the same words.
- **Habits.** Old Pillbox bids 18 or more just after taking oil, and 16 or less at any other time.
  When nobody weighs less than Needle, she bids nothing and clings to a speck if she can, and she
  bluffs at no other time. Ribbon never bluffs. Little Moon's only trick is a speck, which she takes
  with every bid of 18 or more that she can.
- **What sets a habit off.** Given their own judgment of who wants an ornament and what it's worth,
  Old Pillbox takes oil, Ribbon gives way and Little Moon bids to spoil a set when NOTES.md says
  that they do. (Don't look if you'd rather find out by playing.)
- **Prices.** The bid that a rival works out before any habit applies beats the highest bid that it
  expects, or else is at least what it thinks the ornament is worth. Apart from its whim, that bid
  is at most a tenth over that worth.
- **The choice.** Each shell ends with just the ornaments that it won and the glass that it didn't
  spend. Some shell is always chosen, and the chosen are exactly those that no other beats on its
  largest set, then its ornaments, then its glass.
- **Your moves.** If a line's words spell a move that the rules allow, it's played once, with that
  bid and that trick. No other line changes a fall, and only the word `quit` ends the game early.
- **A season's deal.** Everyone is dealt each band exactly once, and no two share a band in a fall.
  A move changes no fall but its own. Only the word `next` begins another, and only between falls.
- **Points.** Given a fall's purses and shells, everyone earns just what "Seasons" says, and a
  chosen shell earns more than any that isn't. Only finished falls are scored. Someone always wins
  the season, and the winners are exactly those whom nobody beats on points, and then on rings.
- **Keeping a season.** The text that a season is saved as reads back as exactly that season.
  Without `--keep`, no file is written. With it, a move gets a reply only after a save of that move
  has reported success.
- **Stopping early.** The game gets a line only once a line end has arrived, and asks for one only
  if its latest print was written. A kept season is never saved twice without a print being written
  in between.
- **No crashes.** As long as memory lasts, no index, sum or assumption in the game can fail.

## What's only tested
Nothing in this section is proved. `stet test --thorough --scripts` tries it on chosen and generated
cases.

- **The prose and charts.** What's printed, including the verdict, `watch` and `shells`, is compared
  with a plain model over 150 whole games. So are the earnings, the standings and the closing scene,
  over 100 seasons, which also checks that each fall is scored by its own purses and shells. Other
  tests check that each flourish suits the number of diatoms, that the opening's prices are true,
  and what `help` says.
- **Your lines.** The game is handed just what came before each line end, and splits it into
  lower-case words. One wrong key never quits.
- **The options.** They are read correctly, and `--purse` reaches the deal and changes no more than
  is said above. The closing line's options give the same game again.
- **The output.** Each line's own reply is printed, and nothing more but the first scene, any notice
  of an unfinished line and the closing line. The program exits with the right code.
- **Cut input, failed prints and Ctrl-C.** The right things are said and kept when the input is cut
  at any byte, when any print fails, and whenever Ctrl-C comes. Leaving gives you the closing line.
  Ctrl-C and Ctrl-D are also tried at a real terminal, by a script that needs Python 3.
- **The file.** A move is really on the disk before its result is shown, so a kill, a power cut or a
  failing disk leaves a season that resumes with every move that you saw. A second run can't
  overwrite the first, and a bad file is refused and left alone.
- **A season's scenes.** Tests look at what's shown when one of its falls opens or is resumed. No
  proof says that those scenes keep the rivals' secrets.
- **Chance.** Whims are unrelated to your purse, and the seeds draw the currents evenly enough to
  give everyone in a dead heat the same chance. A season's arrangement of bands, and each amount in
  its band, is drawn evenly, and with `--purse`, from the arrangements that fit it.
- **The rivals' judgment.** Tests cover what they guess about purses, who they think wants an
  ornament, what it's worth to them, what they expect others to bid and who is fooled by a trick.
  They also check that a rival really makes the bid that it worked out, when no habit applies.
- **The balance.** The next section has the figures.

## Balance
Three players measure whether watching pays. None of them bluffs, or sees more than you're shown.
Each estimates the rivals' purses, foresees their bids from their habits, and weighs that against
its own purse, the depth, the shells and the ornaments in sight.

- The **blind player** never looks at the water, and estimates purses from who won what.
- The **patient watcher** also uses every sighting so far, and allows for each rival's trick.
- The **trusting watcher** bids by the patient one's rules, but believes the latest sighting.

These are their wins on seeds 0 to 19,999, which weren't used for tuning. A shared win counts, and
no purse is chosen.

| Player | Wins in a hundred |
|-|-:|
| The best fixed bid from 1 to 60, which is 14 | 19.8 |
| 16 for a first, 18 for a pair, everything for more or the last, or else 14 | 17.5 |
| Blind player | 34.7 |
| Trusting watcher | 37.2 |
| Patient watcher | 44.5 |
| Patient watcher who takes oil on glimpsing a match | 46.2 |
| The same with a speck | 46.6 |

Against the patient watcher, Old Pillbox wins 13.0, Needle 16.9, Ribbon 15.3 and Little Moon 16.2.

These are their wins in the 4,000 seasons on seeds 0 to 3,999, again counting a shared win. They bid
by the same rules, with no new search, and make no use of the bands or the standings.

| Player | Seasons won in a hundred |
|-|-:|
| Always bidding 14, or all that's left | 30.7 |
| Blind player | 48.2 |
| Trusting watcher | 53.6 |
| Patient watcher | 66.5 |

The blind player's 120 weights and the patient watcher's each came from the same search, of 6.5
million games. If the rivals change, search again, and put the rows in tools/balance/found.stet.
The last two commands repeat the figures above, and need no new search.

    stet build tools/balance/main.stet -o tmp/search
    tmp/search --sight blind      # about ten minutes on four cores
    tmp/search --sight patient
    stet build slow/balance.stet -o tmp/balance
    tmp/balance                   # prints the rates above

A far larger search finds a better blind player. As a check, a neural network was once trained on a
separate copy of the rules, and won 40.8 games in a hundred there. It isn't kept in this project.
Counting it as the blind player, two figures in NOTES.md are just missed: the limit of 40, and the
lead of 4, which is then 3.7. Trained in the same way to watch patiently, it won 49.5.

# Notes

## Rules that must always hold
1. Everyone sinks by their true weight plus any trick, and by nothing else.
2. Tricks wear off, so if I watch patiently I see the truth.
3. The highest bid wins. Only the winner pays, and nobody spends glass that they don't have.
4. Rivals know only what they could observe. They never see my purse, my trick or my sealed bid.
5. Rivals keep their habits: Old Pillbox always takes oil before a big bid, and Needle cannot bear
   being last.
6. The finest matching set is the one that's chosen.
7. A slip of my fingers never costs me glass or a turn, and only a line that I finished is ever
   played or saved.
8. A dead heat favors nobody.
9. Watching patiently wins more than ignoring the water or believing every trick. In games per
   hundred, over 20,000 seeds that weren't used for tuning, and counting a shared win:
   - The patient watcher leads the best blind player that a search finds by at least 4, and the
     trusting watcher by at least 1. It wins more again if it bluffs well.
   - The blind player wins at most 40.
   - Each rival wins at least 8 against the patient watcher.

   The project's own search is the measure. Over 4,000 seasons, the patient watcher also wins more
   than the trusting watcher, the blind player and always bidding 14.

   This rule is meant only for dealt purses, since `--purse` is a handicap that I choose.
10. In every season, everyone is dealt each band exactly once, and no two share a band in a fall.
11. Stopping and resuming changes nothing: no move whose result I saw is lost, repeated or taken
    back, and a kept season is never more than one move or `next` ahead of what I've been shown.
12. I open with exactly the purse that I asked for.
13. Leaving by `quit`, Ctrl-D or Ctrl-C gives me the closing line, whose options give the same game
    again with the same moves.

## Other rules
### A fall
- Ornaments weigh nothing, so a winner rises by the price that was paid.
- Place in the water shows weight now. It doesn't build up from depth to depth.
- Everyone is seen once at their true weight before the first auction.
- A trick is free, and is taken along with a bid, so it first shows after that auction. The next one
  can be taken three depths later.
- A tied bid goes by the weights last seen, tricks included. If those are equal too, the current
  chooses evenly among those who are tied. The seed settles the current at each depth.
- If everyone passes, the ornament is lost.
- Shells that are equal in set, ornaments and glass are chosen together.
- A trick typed without a bid is refused, and isn't taken as a pass.
- Only the whole word `quit` quits, since `q` is next to `1` on the keyboard. It doesn't ask first.
- `next` and `standings` are slips in a single fall.

### Stopping
- Quitting, or the end of the input, exits with 0 and reveals nothing but the closing line's
  options. Unreadable input exits with 2, and the closing line isn't printed.
- A wrong option, such as a `--purse` that isn't allowed or `--keep` without `--season`, says what's
  wrong and exits with 2, before anything is played or written.
- The closing line gives any `--season`, the seed and any `--purse` that the game began with, even
  one that the seed deals anyway. It never gives `--keep`.
- Ctrl-C before a game has begun, as while a season's file is being opened, prints nothing.
- After Ctrl-C, the program ends as interrupted even if the closing line can't be written. If nobody
  is reading the output, it waits 5 seconds to write that line, or until a second Ctrl-C.

### Rivals
- To a rival, an ornament is worth a third to three quarters of a grain more for each grain in its
  purse. Unless it would make a set of three or four, it's worth less while more are still to come.
  Anything is worth a grain, and the last ornament is worth the whole purse.
- Rivals bid enough to beat what they expect, and two thirds of the way on to the ornament's worth.
  If they expect more than it's worth, they go halfway, up to a tenth over. So oil can lower their
  bids, and a speck can make them overpay. A whim then adds a grain or none, and can count twice in
  Old Pillbox's big bid.
- Rivals don't remember you between games.
- Old Pillbox takes oil when he glimpses an ornament that would enlarge his set to a pair or more,
  or the last one, if he has 18 grains and his last oil has worn off.
- Needle is last when she's highest in the water, even jointly. She passes there, even on the last
  ornament.
- Ribbon passes if someone well or far below her would enlarge a set to a pair or more.
- Little Moon believes the middle one of her sightings since a diatom last won. So a new trick fools
  her less than the others, but she can go on believing one that has faded, above all if it was
  taken with a winning bid. She pays to spoil another's set of three or four, and hides a big bid
  behind a speck when she can.

### Seasons
- Every arrangement of the bands is equally likely, and so is every amount within a band. With
  `--purse`, that holds of the arrangements that fit it, and of the other amounts. The seed settles
  all five falls at the start, so my moves never change a later deal.
- The trade of purses that `--purse` makes never moves a whim or a current.
- No glass, ornament or trick carries over. Rivals ignore earlier falls and the standings.
- The standings go by points and then rings. Those still equal are in the microscope's order.
- `next` is refused during a fall, and a bid between falls. Neither refusal costs anything. There's
  no `next` after the fifth fall, since the season ends by itself.

### Keeping a season
- The season is saved at its start and at each move or `next`, and at no other time.
- Resuming doesn't repeat the introduction. Between falls it shows the shells and places that the
  last fall ended with. A finished season shows its standings and closing scene, and exits with 0.
- A file that's unreadable, empty, cut short, not a season or holds a refused move isn't resumed,
  and nor is one whose seed isn't the `--seed` that's given. A refusal or a failed save leaves the
  file untouched, and the result of a move that wasn't saved isn't shown.
- If only a save's last step fails, syncing the folder, the move stays saved and the old file isn't
  put back, since on such a disk that could lose the whole season. The run still exits with 2 and
  shows no result, and the season resumes after that move.
- Resuming with the `--purse` that I was dealt first changes neither the file nor the closing line.
- A save fails if the file was changed meanwhile, so a second run on the same file can't take back
  the first one's moves. A file that was only removed is written again.
- Resuming plays the file's moves again, so a change to the deal or the rivals alters its season.

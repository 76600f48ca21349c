# Reviews

## 2027-01-07, at 43f8190
No bug was found.

### What was tried
- 3,000 falls and 3,000 seasons of random bids, tricks and slips, with each `--purse` and with none,
  against a model written for this review. It checked the sightings, sales, habits, verdicts, bands,
  points and standings that were printed. Each closing line's options gave the same text again, and
  `--purse` changed just what NOTES.md says.
- 200 seeds against the build from before `--purse`. Falls, seasons and resumed files were the same.
- Odd, repeated and out-of-range options, the largest and smallest seeds, lines that nearly spell a
  move, Ctrl-C and Ctrl-D at a terminal, and the game piped into itself.
- Kept seasons: 300 killed and resumed eight times each, 300 killed at a random instant, and 200
  rounds of four runs starting or moving at once. No move whose result was shown was lost.
- A file cut at every byte, edited by hand, reached through links, too large to save, or replaced,
  emptied or removed while in use.
- slow/balance.stet, which gives the figures in README.md.

### For the owner to decide
These aren't bugs, since README.md or NOTES.md names each gap, but a player could meet them.

1. **Should a kept season be refused once the rivals have been retuned?** Today it's silently
   rewritten. In a trial build that valued a pair one grain more, 119 of 200 half-played seasons
   resumed with different points, shells, glass or places and no warning, and one was refused as
   holding a move against the rules. No file kept so far is affected.
2. **Should Ctrl-C print the closing line?** Start with `--purse 45` and no seed, bid, and press
   Ctrl-C. The seed is never shown, so that fall can't be played again. `quit` and Ctrl-D show it.
3. **Is rule 9 meant only for dealt purses?** It's measured only with those. With the same players
   and seeds, and no new search, a single fall misses some of its figures:
   - With `--purse 40`, the patient watcher wins 8.7 in a hundred and the blind player 6.7. That's a
     lead of 2, where the rule asks for 4.
   - With `--purse 60`, they win 79.6 and 68.7, where the rule allows the blind player 40. Each
     rival wins 5.1 to 6.6, where it asks for 8.

   Watching still pays with both, and seasons hardly change: the patient watcher wins 66.0 and 68.6.

## 2027-01-07, at a859eca
No bug was found. This review looked where the one above didn't, and its three questions still stand.

### What was tried
- Every rival's bid and trick in 20,000 seasons, 4.8 million moves, against a model of their guesses
  and prices. All agreed. The model took its numbers from the code, so it doesn't judge the tuning.
- Chance, in those seasons: the arrangements with and without `--purse`, the ornaments' order,
  two-way dead heats, and whims against my purse. Also the amounts in a million deals. All were even.
- The scene on resuming, after each step of 60 seasons, against the same season played without a stop.
- 3,536 runs with an error or a signal forced at one system call, taking each in turn, for a new
  file, an old one and a link. Each resumed with every move shown, and then had no stray file.
- File names that are long, not ASCII or not text, devices, a hard link, the save file as the game's
  input or output, closed standard streams, and JSON that nearly spells a season.
- At a terminal: stopping and continuing, resizing or hanging up in the middle of a line, arrow keys,
  and a paste that runs past the seabed. No line of those 20,000 seasons was over 78 columns.
- The blind player with bluffs, which README.md doesn't measure, and no new search. It wins 36.0 in
  a hundred with oil and 35.9 with a speck, and at most 53.0 seasons, so it stays within rule 9.

### For the owner to decide
Neither is a bug, since the notes allow each, and both are small.

4. **Should a bid count if Enter was never pressed?** With `--season --seed 7 --keep dive`, type
   `41`, think better of it, and press Ctrl-D to leave. Nothing happens, so press it again. The bid
   is played and saved, and the season resumes with 17 grains, not 58. That's how a file's last line
   is read when it has no line end, but it comes near rule 7. Ctrl-C drops the unfinished line.
5. **Should a kept season stop once its output can't be written?** Give it a file of moves, with its
   output sent to `/dev/full`. It plays and saves all five falls unseen, and only then reports the
   failure and exits with 101. No move is lost, but resuming shows just the standings and the
   closing scene. README.md leaves unwritable output out of "No crashes". A closed pipe does stop it.

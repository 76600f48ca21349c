# Reviews

## 2027-01-07, at 43f8190
No bug was found.

### What was tried
- 3,000 falls and 3,000 seasons of random bids, tricks and slips, with each `--purse` and with none,
  against a model written for this review. It checked the sightings, sales, habits, verdicts, bands,
  points and standings that were printed. Each closing line's options gave the same text again, and
  `--purse` changed just what NOTES.md says.
- 200 seeds against the build from before `--purse`. Falls, seasons and resumed files were the same.
- Odd, repeated and out-of-range options, the largest and smallest seeds, lines that nearly spell a
  move, Ctrl-C and Ctrl-D at a terminal, and the game piped into itself.
- Kept seasons: 300 killed and resumed eight times each, 300 killed at a random instant, and 200
  rounds of four runs starting or moving at once. No move whose result was shown was lost.
- A file cut at every byte, edited by hand, reached through links, too large to save, or replaced,
  emptied or removed while in use.
- slow/balance.stet, which gives the figures in README.md.

### For the owner to decide
These aren't bugs, since README.md or NOTES.md names each gap, but a player could meet them.

1. **Should a kept season be refused once the rivals have been retuned?** Today it's silently
   rewritten. In a trial build that valued a pair one grain more, 119 of 200 half-played seasons
   resumed with different points, shells, glass or places and no warning, and one was refused as
   holding a move against the rules. No file kept so far is affected.
2. **Should Ctrl-C print the closing line?** Start with `--purse 45` and no seed, bid, and press
   Ctrl-C. The seed is never shown, so that fall can't be played again. `quit` and Ctrl-D show it.
3. **Is rule 9 meant only for dealt purses?** It's measured only with those. With the same players
   and seeds, and no new search, a single fall misses some of its figures:
   - With `--purse 40`, the patient watcher wins 8.7 in a hundred and the blind player 6.7. That's a
     lead of 2, where the rule asks for 4.
   - With `--purse 60`, they win 79.6 and 68.7, where the rule allows the blind player 40. Each
     rival wins 5.1 to 6.6, where it asks for 8.

   Watching still pays with both, and seasons hardly change: the patient watcher wins 66.0 and 68.6.

# Notes

## Open questions
- **Which end is "last" for Needle?** Here it's last in the fall: nobody is above her, so she seems
  the poorest. If it means lowest in the water, she should reach for oil and not for a speck.
- **How much does "above or below you" tell?** Here it comes with a rough distance (just, well or
  far), since the side alone changes too seldom to show a trick. Prices are never told during play.
- **Do "habits between games" mean that rivals remember you?** Here they don't. Each has the same
  habits in every game, and nothing is saved.

## Rules that must always hold
1. Everyone sinks by their true weight plus any trick, and by nothing else.
2. Tricks wear off, so if I watch patiently I see the truth.
3. The highest bid wins. Only the winner pays, and nobody spends glass that they don't have.
4. Rivals know only what they could observe. They never see my purse, my trick or my sealed bid.
5. Rivals keep their habits: Old Pillbox always takes oil before a big bid, and Needle cannot bear
   being last.
6. The finest matching set is the one that's chosen.
7. A slip of my fingers never costs me glass or a turn.

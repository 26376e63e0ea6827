# Reviews

## 2027-01-09, after the shovel (2b2f71d)
**No bug found.**

### For the owner to decide
1. **c doesn't dig out a buried flag**, though the ticket says "however long ago I planted it". This is the open question in NOTES.md, and it can cost a player a flag.
   - Storm 7: Enter, Space, stay parked, and press c after tick 1500. The answer is "No flag within reach.", with the tractor right on the flag.
   - With a second flag in reach, the answer can mislead. Play the ticket's case 5, but press c after tick 1510 and not at 60 seconds. The screen reads "The drifts have buried a flag." and under it "Flag shoveled clear. It will stand for 2:30." The flag 2 m away stays buried, and it's the one 16 m away that was shoveled.
2. **At the ending, a buried flag's x can hide a shoveled flag that's still standing.** Play the ticket's case 5 (storm 7, 80 by 24). After the c, press w, and park at 80 seconds, so that the T is out of the way. At 160 seconds press m: the chart shows the flag, and Flags reads 1 standing. Press q and y: the ending has one x and no ⚑, as if the shoveling had failed. The two flags share a cell, and no rule says which should show, so it isn't counted as a bug. The same keys hid the ⚑ in three of storms 1 to 7.

### What was tried
- In a real terminal at 80 by 24: the briefing with the largest storm number, planting and shoveling, c held for eight seconds, a pause on the chart, Ctrl-Z and `fg`, giving up and quitting. The clock kept time, and stopped while the game was paused or suspended.
- In a Session: 18 whole rescues, six at each grade, with random keys and with resizes from 0 by 0 to 200 by 24 and 80 by 60. Then the ending and the briefing at each of those sizes. Nothing panicked, and the flags always added up.
- The shovel just after a burial, with and without another flag in reach, and the chart and the ending once an older flag has outlasted a newer one.
- The tests' robot that allows for the wind, in high gear, won all of storms 0 to 299 at each grade.
- Each line that README.md calls proved was read against its claims. Two slips, made in a scratch copy, left all 104 claims proved: a c that also shifts down and plants a flag, and an n at "Give up the rescue?" that goes to the ending. The program has neither, but README.md's words ruled them out as proved.

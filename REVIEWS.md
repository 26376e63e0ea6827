# Reviews

## 2027-01-09, after the shovel (2b2f71d)
**No bug found.**

### For the owner to decide
1. **c doesn't dig out a buried flag**, though the ticket says "however long ago I planted it". This is the open question in NOTES.md, and it can cost a player a flag.
   - Storm 7: Enter, Space, stay parked, and press c after tick 1500. The answer is "No flag within reach.", with the tractor right on the flag.
   - With a second flag in reach, the answer can mislead. Play the ticket's case 5, but press c after tick 1510 and not at 60 seconds. The screen reads "The drifts have buried a flag." and under it "Flag shoveled clear. It will stand for 2:30." The flag 2 m away stays buried, and it's the one 16 m away that was shoveled.
2. **At the ending, a buried flag's x can hide a shoveled flag that's still standing.** Play the ticket's case 5 (storm 7, 80 by 24). After the c, press w, and park at 80 seconds, so that the T is out of the way. At 160 seconds press m: the chart shows the flag, and Flags reads 1 standing. Press q and y: the ending has one x and no ⚑, as if the shoveling had failed. The two flags share a cell, and no rule says which should show, so it isn't counted as a bug. The same keys hid the ⚑ in three of storms 1 to 7.

### What was tried
- In a real terminal at 80 by 24: the briefing with the largest storm number, planting and shoveling, c held for eight seconds, a pause on the chart, Ctrl-Z and `fg`, giving up and quitting. The clock kept time, and stopped while the game was paused or suspended.
- In a Session: 18 whole rescues, six at each grade, with random keys and with resizes from 0 by 0 to 200 by 24 and 80 by 60. Then the ending and the briefing at each of those sizes. Nothing panicked, and the flags always added up.
- The shovel just after a burial, with and without another flag in reach, and the chart and the ending once an older flag has outlasted a newer one.
- The tests' robot that allows for the wind, in high gear, won all of storms 0 to 299 at each grade.
- Each line that README.md calls proved was read against its claims. Two slips, made in a scratch copy, left all 104 claims proved: a c that also shifts down and plants a flag, and an n at "Give up the rescue?" that goes to the ending. The program has neither, but README.md's words ruled them out as proved.

## 2027-01-09, a second look: terminals, and whole rescues against a model (6aebf2c)
**No bug found.** The two questions above are still open.

### For the owner to decide
No rule forbids any of these. All are in storm 7, at 80 by 24.
1. **Without color, the ending's two routes look the same.** README.md asks for 256 colors, but earlier tickets wanted the edge marks and the squalls to show without them. With NO_COLOR set, at grade 3: Enter, Space, w, w, and at 36 seconds q, q, y. The legend has the same `⠤⠒⠒` for "route you traveled", "route you imagined" and "both together", and only lifting the overlay with o tells them apart. On the chart, a blind flag also looks just like a sure one.
2. **With Caps Lock on, the letters do nothing, so the game can't be paused.** Enter, W, D, M: the tractor is still parked, heading N, and the chart hasn't opened. Nothing says why.
3. **The ring can dwindle to two cells before the edge is marked.** NOTES.md allows it. Enter, w, w: at about 43 seconds, from "within 210 m" to "within 213 m", there are dots in just two corner cells and no marks. It passes in under a second, unless the driver parks there.
4. **The rescue goes on unseen if the terminal stalls**, as it might over a bad connection. Enter, w, w, and read none of the output for 20 seconds: Daylight goes from 5:59 to 5:38, with the tractor still in high gear.

### What was tried
- 120 whole rescues by key, in storms 0 to 39 at each grade and at three sizes, with detours, about 950 flags and 1,000 shovelings. Some 400,000 screens were compared with a separate model of the rules, which was given only the shelters, the gusts and the keys. Every gauge, bearing, answer and final result agreed. The news came within eight seconds and got its two, and no flag or building was drawn that shouldn't be. A name was covered only near the tractor or a flag in sight, as NOTES.md allows.
- A robot that reads only the screen won a rescue at each grade in the built program, in storms 11, 4294967295 and 0. The ending's Time matched the real clock to a second. Then o twice, and r, which gave the same shelters and hikers.
- Keys as terminals send them: both forms of the arrows, the keypad's Enter, 1,000 keys in one burst, a pasted "qqyq", Alt-y and Ctrl-Y at the question, function keys, mouse reports, unfinished escapes and bad UTF-8. None gave up a rescue or left the keyboard stuck.
- Terminals up to 480 by 135 with a key held, where the clock kept time and m paused at once. Links of 3 to 30 KB a second, where the game slows down and the screen doesn't fall ever further behind.
- A hangup on the briefing, the drive, the chart and the ending, SIGSTOP, redirected input and output, 16-color terminals and odd arguments.

# Notes

## Rules that must always hold
1. At every grade I am inside my uncertainty ring, which grows by no more than that tick's wind could push me.
2. My estimate comes only from my controls and the landmarks that I really saw.
3. I see a flag exactly when it's standing within 100 m, and a building exactly when it's inside that tick's circle of visibility.
4. Seeing a building makes me sure of my position, and seeing a flag makes me at least as sure as when I planted it.
5. A flag is planted where I really am. It never moves, and a buried one never comes back.
6. The flags carried, standing and buried add up to the starting supply.
7. No hiker goes missing: each is waiting, aboard or home, and I've won only when all are home.
8. Hikers get on only at their shelter, and off only at the hut.
9. The ending shows where I really was at each tick, and where I thought I was. That record never changes.
10. The screens agree with all of this. They never show me as surer than my ring, and until the ending they don't give my true position away.
11. The snow blows the way that the wind pushes me.
12. I give up a rescue only by answering y or Y to the question.
13. The edge is marked exactly when my ring is too large for any of it to fall in the driving view.
14. No building's name hides another's, on a terminal of 80 by 24 or larger.
15. Squalls depend only on the grade and the time, and come and go when the gauge says.
16. The grade never changes during a rescue.
17. A flag that I've shoveled stands for exactly 150 seconds from the last time that I did so.
18. Shoveling costs no flag, and changes neither my ring nor any other flag.
19. The shovel's answer is true of the flag that it shoveled, and never depends on where a buried flag lies.
20. At the ending, every standing flag's cell shows ⚑, unless the T or the ? is there.
21. A capital letter does just what its small letter does.

## Other rules
- The rescue starts parked 45 m north of the hut, on a sure position.
- Low gear covers 7 m a second, and the wind can add up to 20% of that. High gear covers 14 m, with up to 35%. A squall doubles both limits, and the gusts' push. The ring grows by each tick's limit.
- A squall fills ticks 451 to 600 of each 600 at grade 2, and 301 to 600 at grade 3, counting from 1. The screen shows the weather of the tick that has just passed, so the Squall gauge reads 0:00 on the last tick before each change.
- A squall's smaller circle goes for buildings, tracks and ripples, and for the hint that the ring is wider than I can see.
- In a squall, the snow leaves a free cell on each side of whatever else is drawn, so that it can be read without color.
- A parked tractor doesn't drift, and its ring doesn't grow. Daylight still runs out, and snow still falls.
- Nothing blocks the tractor, and the mountain has no edge.
- Tracks are gone within 15 seconds. They and the ripples on the ground show the real drift, but never change the estimate.
- A flag gives back the certainty that it was planted with, so one planted blind gives no sure position. It gets better if the driver sees it again with a smaller ring.
- A flag is buried 150 seconds after it's planted or last shoveled, and the driver is told, even from afar. It can't be picked up.
- The shovel takes the nearest standing flag within 20 m of where the tractor really is, and exactly 20 m counts. Distances aren't rounded, and of two that are equally near it takes the one planted first.
- The shovel's answer gives the flag's real distance from the tractor when c was pressed, rounded down, and the nearest point of the compass. Under 1 m it gives neither. With no standing flag in reach it's "No standing flag within reach.", even on top of a buried one.
- Shoveling takes no time and doesn't stop the tractor. It works in any gear and any weather, with no flags left to plant, and as often as the driver likes, but only on the driving screen. A blind flag is no surer for it.
- A flag can't be planted within 12 m of one that's standing.
- Hikers get on or off as soon as the tractor is within 20 m of a building. Those who don't fit wait for another trip.
- The ring counts as in the driving view for as long as one of its dots is. The marks that take its place go under names and flags, and the view never zooms out.
- In the driving view, a name is drawn over a flag that's only remembered, and what's in sight is drawn over both. The tractor, a flag in sight or a lamp can cover part of a name, and the dashboard always lists them all.
- The name of a building that's in sight, or believed to be within the view, never makes way. Any other is drawn in to the edge, and slides along it to the nearest place that leaves a cell between it and every other name on its row. The hut chooses first, and then A to D.
- A slide is counted in cells, and can turn a corner. Of two places that are equally near, the name takes the one that's closer to its building.
- On the chart and the ending, a building's letter makes way for the T, the ? and flags, and takes the nearest free cell. That's counted in cells, and a tie goes to a step sideways, and then to the cell that's closer to the building. A cell with only a route or the ring in it is free. If a tiny map has no free cell, the letter is covered.
- If a map's scale puts two buildings in one cell, the later letter moves in the same way. The hut comes first, and then A to D.
- A map's bottom row is kept for its scale bar, which is left out if the map is too narrow for it.
- Only hikers who have reached the hut count as rescued.
- News is told in order. Each line shows for five seconds, or for at least two if there's more to tell. If two things happen at once, the lesser is told afterward.
- Only a squall's warning goes out of turn, so that it's always five seconds ahead. A line that it cuts short of two seconds is told again after it.
- Space and c are answered at once, for five seconds or until either is pressed again. While there's news too, the answer takes the place of the list of keys.
- A letter that's held with Alt or Ctrl isn't one of the game's keys.
- Time, and the weather with it, stops during the briefing, while the chart is open and while "Give up the rescue?" is asked. Any key that isn't an answer leaves the question up, except that Ctrl-C always leaves the program.

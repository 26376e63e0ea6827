# Notes

## Rules that must always hold
1. At every grade I am inside my uncertainty ring, which grows by no more than that tick's wind could push me.
2. My estimate comes only from my controls and the landmarks that I really saw.
3. I see a flag exactly when it's standing within 100 m, and a building exactly when it's inside that tick's circle of visibility.
4. Seeing a building makes me sure of my position, and seeing a flag makes me at least as sure as when I planted it.
5. A flag is planted where I really am. It never moves, a buried one never comes back, and those carried, standing and buried add up to the starting supply.
6. A flag that I've shoveled stands for exactly 150 seconds from the last time that I did so. That costs no flag, and changes neither my ring nor any other flag. The shovel's answer is true of that flag, and never depends on where a buried one lies.
7. No hiker goes missing: each is waiting, aboard or home. They get on only at their shelter and off only at the hut, and I've won only when all are home.
8. The grade never changes during a rescue. Squalls depend only on the grade and the time, and come and go when the gauge says.
9. The ending shows where I really was at each tick, and where I thought I was. That record never changes.
10. The screens agree with all of this. They never show me as surer than my ring, and until the ending they don't give my true position away.
11. The snow blows the way that the wind pushes me.
12. The edge is marked exactly when my ring is too large for any of its dots to fall in the driving view.
13. No building's name hides another's, on a terminal of 80 by 24 or larger.
14. At the ending, every standing flag's cell shows ⚑, unless the T or the ? is there.
15. I give up a rescue only by answering y or Y to the question.
16. A capital letter does just what its small letter does.

## Other rules
- The rescue starts parked 45 m north of the hut, on a sure position. Nothing blocks the tractor, and the mountain has no edge.
- Low gear covers 7 m a second, and high gear 14 m. In each tick the ring grows by the most that the wind could push.
- Daylight runs out and snow falls even while the tractor is parked. Time, and the weather with it, stops only on the briefing, on the chart and at "Give up the rescue?".
- Any key that isn't an answer leaves that question up, except that Ctrl-C always leaves the program. A letter that's held with Alt or Ctrl is never one of the game's keys.
- A squall fills ticks 451 to 600 of each 600 at grade 2, and 301 to 600 at grade 3, counting from 1. The screen shows the weather of the tick that has just passed, so the Squall gauge reads 0:00 on the last tick before each change.
- A squall's smaller circle also goes for tracks and ripples, and for the hint that the ring is wider than I can see. Its snow leaves a free cell on each side of whatever else is drawn, so that it can be read without color.
- Tracks are gone within 15 seconds. They and the ripples on the ground show the real drift.
- A flag can't be planted within 12 m of one that's standing, and can't be picked up. The driver is told when one is buried, even from afar.
- The shovel works in any gear and any weather, even with no flags left to plant. It measures from where the tractor really is when c is pressed, without rounding, and exactly 20 m counts. Its answer gives that distance, rounded down, and the nearest point of the compass, or neither under 1 m. With no standing flag in reach it's "No standing flag within reach."
- The dashboard and a landmark's news can give the second nearest point of the compass, within a fifth of a degree of halfway between two.
- Hikers get on or off as soon as the tractor is within 20 m of a building. Those who don't fit wait for another trip, and only those who have reached the hut count as rescued.
- In the driving view, the edge's marks go under flags that are only remembered, those go under names, and what's in sight goes over them all. So the tractor, a flag in sight or a lamp can cover part of a name, but the dashboard always lists every building.
- A building's name or letter that has to make way takes the nearest free place, counted in cells. The hut chooses first, and then A to D. Of two places that are equally near, it takes the one that's closer to its building.
  - In the driving view, only the name of a building that's out of sight, and believed to be beyond the view, makes way. It's drawn in to the edge, and slides along it, around a corner if need be, until there's a cell between it and every other name on its row.
  - On the chart and the ending, a letter makes way for the T, the ?, flags and an earlier letter, but not for a route or the ring. In a tie, a step sideways comes first. If a tiny map has no free cell, the letter is covered.
- A map's bottom row is kept for its scale bar, which is left out if the map is too narrow for it.
- News is told in order, and if two things happen at once, the lesser is told afterward. Each line shows for five seconds, or for at least two if there's more to tell. Only a squall's warning goes out of turn, and a line that it cuts short of two seconds is told again after it.
- Space and c are answered at once, for five seconds or until either is pressed again. While there's news too, the answer takes the place of the list of keys.

# Flags in the Whiteout

A terminal game. Eight hikers are stranded in four shelters, your snow tractor has five seats, and night falls in six minutes. You can see 40 meters, or 20 in a squall. Beyond that you have a compass, a guess at your position and eight flags, while the wind pushes you off course. At the end, the route that you imagined is laid over the one that you traveled.

    stet build
    tmp/main              # a random storm
    tmp/main --storm 1    # the same shelters and gusts every time
    tmp/main --grade 3    # the worst weather

It's made for a terminal of at least 80 by 24, with Unicode and 256 colors. The briefing tells you if yours is smaller.

## Playing
| Key | What it does |
|-|-|
| 1, 2, 3 | On the briefing: chooses the grade |
| Enter | Sets out |
| ← → or a d | Steers by one point of the compass |
| ↑ ↓ or w s | Shifts between parked, low and high |
| Space or f | Plants a flag |
| c | Shovels the snow off the nearest standing flag within 20 m |
| m | Pauses to read the chart, or drives on |
| Esc | Closes the chart, and drives on |
| q | Pauses. On the chart, it asks "Give up the rescue?". It quits from the briefing and the ending |
| y, n | At that question: gives up, or goes back to the chart. m or Esc drives on |
| o, r, n | At the end: lifts the imagined route, retries the storm, or starts a new one. The grade is kept |

- You're somewhere inside the **orange ring**, which grows until you see a landmark. Once it's too large for any of it to be in view, **orange triangles** line the edge, and the chart still shows it whole. A name such as `Hut?` shows where you believe that building to be.
- The **wind** pushes you the way that the snow blows, and the Wind gauge names that point of the compass. Your estimate doesn't allow for it, but you can.
- A **flag** makes you as sure as you were when you planted it, until it's buried. While you drive, red flags give a sure position. Magenta ones were planted blind, and turn red if you see them while you're sure. A line of red flags beside the hut is hard to miss on the way home.
- The drifts bury a flag after 2:30. Until then, the **shovel** gives it a fresh 2:30, as often as you like, and you needn't stop. It costs no flag, and makes a blind one no surer. A flag that's already buried is gone for good.
- Every standing flag has a **lamp**, which you see from 100 m in any weather. Seeing the lamp is seeing the flag, but it shows you nothing else. A flag is `⚑` inside your circle, a glowing `✦` beyond it, and `⚐` when it's only remembered.
- In a **squall** the view darkens, your circle shrinks to 20 m, and the wind pushes twice as hard, so your ring grows twice as fast. You can park and wait one out, if you can spare the daylight. The Squall gauge counts down to each one and to its end, and the news warns you five seconds ahead.
- The **grade** says how much of the time is squalls. A storm has the same shelters, hikers and gusts at each.

| Grade | Squalls |
|-|-|
| 1 Snowfall | None |
| 2 Blizzard | The last 15 seconds of every minute |
| 3 Whiteout | The last 30 seconds of every minute |

## What's proved
For every storm, every grade and every way of driving:
- The tractor is inside the uncertainty ring. In each tick, the ring grows by no more than that tick's wind could push: 20% of the distance in low gear and 35% in high, or 40% and 70% in a squall. A parked tractor doesn't move, and its ring doesn't grow.
- Apart from the wind, the tractor and the estimate both move along the heading, at the gear's speed.
- Each tick's estimate is worked out from the last one, the flags' marks, the controls, whether there's a squall and the sightings, and nothing else. Planting a flag doesn't change the estimate.
- The sightings are exactly the buildings inside that tick's circle of visibility and the standing flags within a lamp's range, each at its true offset. The circle is 40 m, or 20 m in a squall, and never hides a building that hikers can reach.
- Squalls fill exactly the ticks that the grade gives, and the countdown is the number of ticks left before the weather changes. That the gauge shows it, and the news of squalls, are only tested.
- The grade never changes during a rescue, and no key changes it anywhere but on the briefing.
- A building in sight shrinks the ring to a point. A flag in sight leaves it no larger than when that flag was planted. A flag that's seen with a smaller ring keeps that smaller ring.
- A flag is planted where the tractor really is. It's refused only if none is left, or a standing one is too close.
- A planted flag never moves. It's buried a fixed time after it's planted or last shoveled, and stays buried. Those carried, standing and buried add up to the supply.
- The shovel takes the nearest standing flag within 20 m, or the first planted of two that are equally near, and is refused only if there's none. That flag then stands for exactly 150 seconds, and never for less than it had left. Shoveling costs no flag and no time, and changes neither the controls, the ring, any flag's mark nor any other flag.
- Only c shovels, and only while you drive. Nothing else in a rescue changes when a planted flag will be buried. That c does shovel, and its answer, are only tested.
- Hikers get on only within reach of their shelter, and off only within reach of the hut. There, they do so at once, as far as the seats allow.
- The hikers waiting, aboard and home add up, there are never more aboard than seats, and the rescue is won exactly when all are home. Night falls exactly when the daylight runs out before then.
- The route that's kept for the ending records each tick's true position and ring, and what's recorded never changes.
- The tractor and the falling snow are never blown in opposite ways. That the wind moves them at all, and the same way, is only tested.
- You give up only by pressing y while the game is asking whether to. It quits only from the briefing or the ending, apart from Ctrl-C and signals. That the question is shown, and that y does give up, are only tested.
- In a view with more rows than names, every name is given a place, and one whose building is believed to be beyond the view has at least a cell between it and each other believed name on its row. That they're drawn there, and that the names within the view are apart, are only tested.

**Where the proofs stop.** They're about the game's state, its keys and where names go, and not about what's drawn. Apart from the circle, the wind's limits, the squalls' times and the shovel's reach and time, they take the distances, times, counts and compass points from the code's constants, whose values are only tested. They don't say that the program never panics: overflow and indexes are checked at run time, and so is the rule that a finished rescue takes no more ticks.

## What's only tested
Most of the screens' tests read an 80 by 24 screen back, and compare it with the game:
- The dashboard's readings are right, its counts add up, and its bearings and distances are from the estimate.
- The ring is drawn at its full radius, both while driving and on the chart. The chart shows all of it. The edge of the driving view is marked exactly when the ring is too large for any of its dots to fall there, which is tested at larger sizes too, and the marks hide no name. The Position gauge and the news are never surer than the ring.
- Buildings, flags and lamps are drawn where they're seen, or else where the driver believes them to be. What's believed never hides what's seen, and in the driving view a remembered flag never hides a name. No building's name hides another's, and one at the edge takes the nearest free place. Those two are tested at larger sizes too.
- Two lost drivers who differ only in their true positions see the same screens until the ending. That leaves out the tracks and ripples inside the circle, which show how the tractor really moves.
- The snow on the screen blows the way that the tractor is pushed.
- A squall is darker and has more than twice the snow. The ring, its marks, the names and the lamps contrast with it, and have no snow beside them.
- On both maps, every building's letter shows, in its own cell or the nearest free one, and the scale bar is right to within a cell.
- The ending draws each route, the T and the ? in the right place, in the colors that its legend gives. Its distances are right to the meter.

That a storm is the same at every grade is only tested, as is that 60 rescues at grade 1 without flags take the routes that they took before there were grades. The other keys, `--grade`, pausing, the news and the passing of real time are only tested too, including that each piece of news gets two seconds on the screen. At each grade, a robot that allows for the wind wins each of 20 storms in either gear, and one that races along its estimate wins none.

## The code
In src/, `mountain` holds what's true, `weather` has the grades and their squalls, `navigator` holds what the driver believes, and `rescue` runs the two together and states the main rules. `view` has the keys, and shows `briefing`, `whiteout`, `dashboard`, `route_map` and `debrief`. `labels` finds room for the buildings' names and letters. `news` words what happens, and `headlines` decides when it's shown. The tests share the robots in `drivers`, the keyboard in `players` and the screen reader in `pictures`.

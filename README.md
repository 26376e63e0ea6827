# Flags in the Whiteout

A terminal game. Eight hikers are stranded in four shelters, your snow tractor has five seats, and night falls in six minutes. You can see 40 meters, or 20 in a squall. Beyond that you have a compass, a guess at your position and eight flags, while the wind pushes you off course. At the end, the route that you imagined is laid over the one that you traveled.

    stet build
    tmp/main              # a random storm
    tmp/main --storm 1    # the same shelters and gusts every time
    tmp/main --grade 3    # the worst weather

It's made for a terminal of at least 80 by 24, with Unicode and 256 colors. The briefing tells you if yours is smaller.

If the terminal stalls, as it might over a bad connection, the rescue goes on unseen: the tractor keeps moving, and the daylight keeps running out.

## Playing
| Key | What it does |
|-|-|
| 1, 2, 3 | On the briefing: chooses the grade |
| Enter | Sets out |
| ← → or a d | Steers by one point of the compass |
| ↑ ↓ or w s | Shifts between parked, low and high |
| Space or f | Plants a flag |
| c | Shovels the snow off the nearest standing flag within 20 m |
| m | Pauses to read the chart, or drives on |
| Esc | Closes the chart, and drives on |
| q | Pauses. On the chart, it asks "Give up the rescue?". It quits from the briefing and the ending |
| y, n | At that question: gives up, or goes back to the chart. m or Esc drives on |
| o, r, n | At the end: lifts the imagined route, retries the storm, or starts a new one. The grade is kept |

A capital letter does just what its small letter does, so Caps Lock makes no difference.

- You're somewhere inside the **orange ring**, which grows until you see a landmark. Once it's too large for any of it to be in view, **orange triangles** line the edge, and the chart still shows it whole. A name such as `Hut?` shows where you believe that building to be.
- The **wind** pushes you the way that the snow blows, and the Wind gauge names that point of the compass. Your estimate doesn't allow for it, but you can.
- A **flag** makes you as sure as you were when you planted it, until it's buried. While you drive, red flags give a sure position. Magenta ones were planted blind, and turn red if you see them while you're sure. A line of red flags beside the hut is hard to miss on the way home.
- The drifts bury a flag after 2:30. Until then, the **shovel** gives it a fresh 2:30, as often as you like, and you needn't stop. It costs no flag, and makes a blind one no surer. Its answer says which flag it was, as in "Flag 15 m N shoveled clear." A flag that's already buried is gone for good.
- Every standing flag has a **lamp**, which you see from 100 m in any weather. Seeing the lamp is seeing the flag, but it shows you nothing else. A flag is `⚑` inside your circle, a glowing `✦` beyond it, and `⚐` when it's only remembered.
- In a **squall** the view darkens, your circle shrinks to 20 m, and the wind pushes twice as hard, so your ring grows twice as fast. You can park and wait one out, if you can spare the daylight. The Squall gauge counts down to each one and to its end, and the news warns you five seconds ahead.
- The **grade** says how much of the time is squalls. A storm has the same shelters, hikers and gusts at each.

| Grade | Squalls |
|-|-|
| 1 Snowfall | None |
| 2 Blizzard | The last 15 seconds of every minute |
| 3 Whiteout | The last 30 seconds of every minute |

### Without color
With `NO_COLOR` set, or on a terminal that has no colors, these looks take their place. The ending's legend has a sample of each route.

| What | With color | Without |
|-|-|-|
| A sure flag: `⚑`, `✦` or `⚐`, while driving and on the chart | Red | Not underlined |
| A blind flag, in the same places | Magenta | Underlined |
| The route you traveled | Blue | Bold |
| The route you imagined | Orange | Dim |
| Both routes together | Gray | Bold and underlined |

## What's proved
These hold for every storm, every grade and every way of driving. The game moves in ticks, ten to a second, and your estimate is the center of your ring.

**Your position**
- The tractor is inside the ring. In each tick, the ring grows by no more than the wind could push you: 20% of the distance driven in low gear and 35% in high, or 40% and 70% in a squall. A parked tractor doesn't move, and its ring doesn't grow.
- The tractor and the estimate both move along your heading, at the gear's speed. Beyond that, only the wind moves the tractor, and only a landmark moves the estimate.
- The estimate comes only from your controls, whether there's a squall, the landmarks that you see and where you believe them to be. Planting a flag doesn't change it.
- You see exactly the buildings inside your circle and the standing flags whose lamps are in range, each at its true distance and direction. The circle is 40 m, or 20 m in a squall, and never hides a building that hikers can reach.
- A building in sight shrinks the ring to a point. A flag in sight leaves the ring no larger than when you planted that flag. If you see a flag with a smaller ring, it's that sure from then on.
- The route that's kept for the ending has each tick's true position and ring, and what's recorded never changes.

**The weather**
- Squalls come and go exactly when the grade says, and the countdown to each change is right.
- The grade never changes during a rescue, and no key changes it anywhere but on the briefing.
- The tractor and the falling snow are never blown in opposite ways. That the wind moves them at all, and the same way, is only tested.

**Flags and the shovel**
- A flag is planted where the tractor really is. It's refused only if none is left, or a standing one is too close.
- A planted flag never moves. It's buried a fixed time after it's planted or last shoveled, and stays buried. Those carried, standing and buried add up to the supply.
- The shovel takes the nearest standing flag within 20 m, or the first planted of two that are equally near. It's refused only if there's none. That flag then stands for exactly 150 seconds, which is never less than it had left.
- The shovel works out exactly where that flag is from the tractor. That its answer on the screen gives that distance and direction is only tested.
- Shoveling costs no flag and no time. It doesn't change your heading, your gear, your ring, any other flag or how sure any flag is.
- Only c or C shovels, and only while you drive. Nothing else in a rescue changes when a planted flag will be buried. That they do shovel, and do nothing more, is only tested.

**Hikers and the ending**
- Hikers get on only within reach of their shelter, and off only within reach of the hut. There, they do so at once, as far as the seats allow.
- The hikers waiting, aboard and home add up, and there are never more aboard than seats. You win exactly when all are home, and night falls exactly when the daylight runs out first.
- A rescue is given up only by y or Y, at "Give up the rescue?". That they work, and that no other key cuts a rescue short in some other way, are only tested.
- The program quits only from the briefing or the ending, apart from Ctrl-C and signals.

**Names in the driving view**
- The name of a building that's believed to be beyond the view never touches another name with a `?` on its row, so long as the view has more rows than names. No name is left without a place. That the names of buildings within the view stay apart is only tested.

**Where the proofs stop**
- They don't cover what's drawn or said: the view, the maps, the gauges, the news, the question and the answers to keys are only tested.
- They say what driving, planting and shoveling do. Which keys do those things is only tested, except as stated above, and so is that ten ticks take a real second.
- The squalls' times and the figures in these rules are proved. Other figures, such as the speeds, the lamps' range, the hikers' reach and the number of flags, are only tested, as are the compass's directions.
- They don't say that the program never panics. Overflow and indexes are checked as it runs, and so is the rule that a finished rescue takes no more ticks.

## What's only tested
Most of the screens' tests read an 80 by 24 screen back, and compare it with the game:
- The dashboard's readings are right, its counts add up, and its bearings and distances are from the estimate.
- The shovel's answer gives the distance and the nearest point of the compass of the flag that got more time, wherever any buried flags lie.
- The ring is drawn at its full radius, both while driving and on the chart. The chart shows all of it. The edge of the driving view is marked exactly when the ring is too large for any of its dots to fall there, which is tested at larger sizes too, and the marks hide no name. The Position gauge and the news are never surer than the ring.
- Buildings, flags and lamps are drawn where they're seen, or else where the driver believes them to be. What's believed never hides what's seen, and in the driving view a remembered flag never hides a name. No building's name hides another's, and one at the edge takes the nearest free place. Those two are tested at larger sizes too.
- Two lost drivers who differ only in their true positions see the same screens until the ending. That leaves out the tracks and ripples inside the circle, which show how the tractor really moves.
- The snow on the screen blows the way that the tractor is pushed.
- A squall is darker and has more than twice the snow. The ring, its marks, the names and the lamps contrast with it, and have no snow beside them.
- On both maps, every building's letter shows, in its own cell or the nearest free one, and the scale bar is right to within a cell.
- The ending draws each route, the T and the ? in the right place, in the colors that its legend gives. A standing flag is hidden only by the T or the ?, and never by a buried one. Its distances are right to the meter.
- Without color, the screens have the same characters. Sure and blind flags differ in more than boldness, and so do the ending's routes, each of which looks like its sample in the legend.

That a storm is the same at every grade is only tested, as is that 60 rescues at grade 1 without flags take the routes that they took before there were grades. The other keys, that each capital does what its small letter does, `--grade`, pausing, the news and the passing of real time are only tested too, including that each piece of news gets two seconds on the screen. At each grade, a robot that allows for the wind wins each of 20 storms in either gear, and one that races along its estimate wins none.

## The code
In src/, `mountain` holds what's true, `weather` has the grades and their squalls, `navigator` holds what the driver believes, and `rescue` runs the two together and states the main rules. `view` has the keys, and shows `briefing`, `whiteout`, `dashboard`, `route_map` and `debrief`. `labels` finds room for the buildings' names and letters. `news` words what happens, and `headlines` decides when it's shown. The tests share the robots in `drivers`, the keyboard in `players` and the screen reader in `pictures`.

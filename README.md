# Flags in the Whiteout

This is a game for the terminal, in which you drive a snow tractor through a blizzard. Eight hikers are stranded in four shelters, and you win by bringing them all home to the hut. The tractor has five seats, and night falls in six minutes.

You can see only 40 meters. Beyond that you have a compass, a guess at your position and eight flags, while the wind pushes you off course. At the end, the route that you imagined is laid over the one that you traveled.

## Your first rescue
You need a terminal of at least 80 by 24, with Unicode and 256 colors. The briefing tells you if yours is smaller. Build the game, and start it in storm 7:

    stet build
    tmp/main --storm 7

1. Read the briefing, and press **Enter** to set out. You're the `↑` in the middle of the snow, parked just north of the hut. The dashboard on the right ends with the way to each building:

       Hut S     45 m  0/8 home
       A   WSW  218 m  2 waiting
       B   NW   303 m  1 waiting
       C   ENE  271 m  2 waiting
       D   SSE  300 m  3 waiting

2. Press **Space** to mark the way home. The line under the snow says "Flag planted on a sure position."
3. The clock is running, so within ten seconds of setting out press **a** twice to face NW, and **w** once for low gear. When your flag's lamp is out of sight, an orange ring begins to grow around you.
4. Keep going. After about 45 seconds you reach shelter B, and the news says "1 hiker climbs aboard at Bear Hollow."

From there, steer by the dashboard to the other shelters, and go back to the hut when the seats are full. Hikers get on and off by themselves when you drive right up to a building. Press **m** whenever you want to pause and look at the chart. To leave, press **q** twice, **y** to give up, and **q** again.

A storm's number fixes its shelters, hikers and gusts, and without `--storm` you get a random one. For worse weather, add `--grade 2` or `--grade 3`.

## The keys
| Key | What it does |
|-|-|
| 1, 2, 3 | On the briefing: chooses the grade |
| Enter | Sets out |
| ← → or a d | Steers by one point of the compass |
| ↑ ↓ or w s | Shifts between parked, low and high |
| Space or f | Plants a flag |
| c | Shovels the snow off the nearest standing flag within 20 m |
| m | Pauses to read the chart, or drives on |
| Esc | Closes the chart, and drives on |
| q | Pauses. On the chart, it asks "Give up the rescue?". It quits from the briefing and the ending |
| y, n | At that question: gives up, or goes back to the chart. m or Esc drives on |
| o, r, n | At the end: lifts the imagined route, retries the storm, or starts a new one. The grade is kept |

A capital letter does just what its small letter does, so Caps Lock makes no difference.

If the terminal stalls, as it might over a bad connection, the rescue goes on unseen: the tractor keeps moving, and the daylight keeps running out.

## Finding your way
- You're somewhere inside the **orange ring**, which grows until you see a landmark. Once it's too large for any of it to be in view, **orange triangles** line the edge, and the chart still shows it whole. A name such as `Hut?` shows where you believe that building to be.
- The **wind** pushes you the way that the snow blows, and the Wind gauge names that point of the compass. Your estimate doesn't allow for it, but you can.
- A **flag** makes you as sure as you were when you planted it, until it's buried. While you drive, red flags give a sure position. Magenta ones were planted blind, and turn red if you see them while you're sure. A line of red flags beside the hut is hard to miss on the way home.
- The drifts bury a flag after 2:30. Until then, the **shovel** gives it a fresh 2:30, as often as you like, and you needn't stop. It costs no flag, and makes a blind one no surer. Its answer says which flag it was, as in "Flag 15 m N shoveled clear." A flag that's already buried is gone for good.
- Every standing flag has a **lamp**, which you see from 100 m in any weather. Seeing the lamp is seeing the flag, but it shows you nothing else. A flag is `⚑` inside your circle, a glowing `✦` beyond it, and `⚐` when it's only remembered.
- In a **squall** the view darkens, your circle shrinks to 20 m, and the wind pushes twice as hard, so your ring grows twice as fast. You can park and wait one out, if you can spare the daylight. The Squall gauge counts down to each one and to its end, and the news warns you five seconds ahead.
- The **grade** says how much of the time is squalls. A storm has the same shelters, hikers and gusts at each.

| Grade | Squalls |
|-|-|
| 1 Snowfall | None |
| 2 Blizzard | The last 15 seconds of every minute |
| 3 Whiteout | The last 30 seconds of every minute |

## Without color
With `NO_COLOR` set, or on a terminal that has no colors, these looks take their place. The ending's legend has a sample of each route.

| What | With color | Without |
|-|-|-|
| A sure flag: `⚑`, `✦` or `⚐`, while driving and on the chart | Red | Not underlined |
| A blind flag, in the same places | Magenta | Underlined |
| The route you traveled | Blue | Bold |
| The route you imagined | Orange | Dim |
| Both routes together | Gray | Bold and underlined |

## What's proved
These rules hold for every storm, every grade and every way of driving. They're about the game behind the screen, which moves in ticks of a tenth of a second. Your estimate is the center of your ring.

**Your position**
- The tractor is inside the ring. In each tick, the ring grows by no more than the wind could push you: 20% of the distance driven in low gear and 35% in high, or 40% and 70% in a squall. A parked tractor doesn't move, and its ring doesn't grow.
- The tractor and the estimate both move along your heading, at the gear's speed. Beyond that, only the wind moves the tractor, and only a landmark moves the estimate.
- The estimate comes only from your controls, whether there's a squall, the landmarks that you see and where you believe them to be. Planting a flag doesn't change it.
- You see exactly the buildings inside your circle and the standing flags whose lamps are in range, each at its true distance and direction. The circle is 40 m, or 20 m in a squall, and never hides a building that hikers can reach.
- A building in sight shrinks the ring to a point. A flag in sight leaves the ring no larger than when you planted that flag. If you see a flag with a smaller ring, it's that sure from then on.
- The route that's kept for the ending has each tick's true position and ring, and what's recorded never changes.

**The weather**
- Squalls come and go exactly when the grade says, and the countdown to each change is right.
- The grade never changes during a rescue, and no key changes it anywhere but on the briefing.
- The tractor and the falling snow are never blown in opposite ways.

**Flags and the shovel**
- A flag is planted where the tractor really is. It's refused only if none is left, or a standing one is too close.
- A planted flag never moves. It's buried a fixed time after it's planted or last shoveled, and stays buried. Nothing that you do gets it buried sooner.
- The flags carried, standing and buried add up to the supply.
- The shovel takes the nearest standing flag within 20 m, or the first planted of two that are equally near. It's refused only if there's none. That flag then stands for exactly 150 seconds.
- The shovel works out exactly where that flag is from the tractor.
- Shoveling costs no flag and no time. It doesn't change your heading, your gear, your ring, any other flag or how sure any flag is.
- Only c or C shovels, and only while you drive. Nothing else in a rescue changes when a planted flag will be buried.

**Hikers and the ending**
- Hikers get on only within reach of their shelter, and off only within reach of the hut. There, they do so at once, as far as the seats allow.
- The hikers waiting, aboard and home add up, and there are never more aboard than seats. You win exactly when all are home, and night falls exactly when the daylight runs out first.
- A rescue is given up only by y or Y, at "Give up the rescue?".
- The program quits only from the briefing or the ending, apart from Ctrl-C and signals.

**Names in the driving view**
- The name of a building that's believed to be beyond the view never touches another name with a `?` on its row, so long as the view has more rows than names. No name is left without a place.

## What's only tested
The proofs don't cover what's drawn or said, or any figure that isn't given above. Nor do they say that the program never panics: overflow, indexes and the rule that a finished rescue takes no more ticks are checked as it runs. Most tests of a screen read it back at 80 by 24, and compare it with the game.

**The game**
- The speeds, the lamps' range, the hikers' reach, the number of flags and the compass's directions are right, and ten ticks take a real second.
- The wind does move the tractor, and the snow on the screen blows the same way.
- A storm has the same shelters, hikers and gusts at every grade.
- At each grade, a robot that allows for the wind wins each of 20 storms in either gear, and one that races along its estimate wins none. Another robot's routes through 60 storms match a recorded checksum.

**Keys and options**
- Each key does what the table says, and so does its capital. The chart and the question stop the clock.
- Pressing c does shovel, and does nothing more. Pressing y at the question does give up, and no other key cuts a rescue short in some other way.
- `--storm`, `--grade` and `--help` work, and the first rescue above goes as shown.

**The dashboard and the news**
- The dashboard's readings are right, its counts add up, and its bearings and distances are from the estimate.
- The Position gauge and the news are never surer than the ring.
- The news says what happened, and each piece gets two seconds on the screen.
- The shovel's answer gives the distance and the nearest point of the compass of the flag that got more time, wherever any buried flags lie.

**The driving view**
- The ring is drawn at its full radius. The edge is marked exactly when the ring is too large for any of its dots to be in view, on larger terminals too, and the marks hide no name.
- Buildings, flags and lamps are drawn where they're seen, or else where you believe them to be. What's believed never hides what's seen, and a remembered flag never hides a name.
- The names of buildings within the view stay apart as well, and a name at the edge takes the nearest free place, on larger terminals too.
- The view darkens through the last minute of daylight.
- A squall is darker and has more than twice the snow. The ring, its marks, the names and the lamps contrast with it, and have no snow beside them.

**The chart and the ending**
- The chart shows the whole ring at its full radius, and each standing flag where you believe it to be.
- On both maps, every building's letter shows, in its own cell or the nearest free one, and the scale bar is right to within a cell.
- The ending draws each route, the T and the ? in the right place, in the colors that its legend gives. A standing flag is hidden only by the T or the ?, and never by a buried one. The distances are right to the meter.

**Whole screens**
- Two lost drivers who differ only in their true positions see the same screens until the ending. That leaves out the tracks and ripples inside the circle, which show how the tractor really moves.
- Without color, the screens have the same characters. Sure and blind flags differ in more than boldness, and so do the ending's routes, each of which looks like its sample in the legend.

## The code
In src/, `mountain` holds what's true, `navigator` holds what the driver believes, and `rescue` runs the two together and states the main rules. `chart` has the buildings and their order, and `weather` has the grades and their squalls. `view` has the keys, and shows `briefing`, `whiteout` (the driving view), `dashboard`, `route_map` and `debrief` (the ending). `palette` has the looks with and without color, and `labels` finds room for the buildings' names and letters. `news` words what happens, and `headlines` decides when it's shown.

To check it all, run `stet prove --thorough` and `stet test --thorough --scripts`. A module's tests are in the .tests file of the same name, or at the end of the module. The other .tests files are these:

| File | What it has |
|-|-|
| `shovel`, `pausing`, `secrecy`, `colorless` | The tests of a rule that spans several modules |
| `whiteout_landmarks`, `whiteout_ring`, `whiteout_snow` | The tests of those parts of the driving view |
| `drivers` | Helpers that drive a bare rescue, with no screen and no news |
| `players` | Helpers that press keys, pass time and read the gauges |
| `pictures` | Helpers that read a picture back, and the view's size and colors |
| `landmark_model` | The tests' own model of where each landmark is drawn |

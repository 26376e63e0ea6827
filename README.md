# Flags in the Whiteout

A terminal game. Eight hikers are stranded in four shelters, your snow tractor has five seats, and night falls in six minutes. You can see 40 meters. Beyond that you have a compass, a guess at your position and eight flags, while the wind pushes you off course. At the end, the route that you imagined is laid over the one that you traveled.

    stet build
    tmp/main              # a random storm
    tmp/main --storm 1    # the same shelters and gusts every time

It's made for a terminal of at least 80 by 24, with Unicode and 256 colors.

## Playing
| Key | What it does |
|-|-|
| Enter | Sets out |
| ← → or a d | Steers by one point of the compass |
| ↑ ↓ or w s | Shifts between parked, low and high |
| Space or f | Plants a flag |
| m | Pauses to read the chart, or drives on |
| q | Pauses. A second q gives up, and a third quits |
| o, r, n | At the end: lifts the imagined route, retries the storm, or starts a new one |

- You're somewhere inside the **orange ring**, which grows until you see a landmark. A name such as `Hut?` shows where you believe that building to be.
- The **wind** pushes you the way that the snow blows. Your estimate doesn't allow for it, but you can.
- A **flag** makes you as sure as you were when you planted it, until it's buried. Red flags were planted on a sure position, and magenta ones blind. A line of red flags beside the hut is hard to miss on the way home.

## What's proved
For every storm and every way of driving:
- The tractor is inside the uncertainty ring.
- Each tick's estimate is worked out from the last one, the flags' marks, the controls and the sightings, and nothing else. Planting a flag doesn't change the estimate.
- The sightings are exactly the buildings and standing flags inside the circle of visibility, each at its true offset.
- A building in sight shrinks the ring to a point. A flag in sight leaves it no larger than when that flag was planted.
- A planted flag never moves, and a buried one stays buried. Those carried, standing and buried add up to the supply.
- The hikers waiting, aboard and home add up, there are never more aboard than seats, and the rescue is won exactly when all are home.

## What's only tested
How fast the ring grows, where a flag is planted and when it's buried, boarding, nightfall, the keys and all that's drawn. A robot that allows for the wind wins each of 20 storms in either gear, and one that races along its estimate wins none.

Overflow and indexes are checked at run time. The proofs don't say that the program never panics.

## The code
In src/, `mountain` holds what's true, `navigator` holds what the driver believes, and `rescue` runs the two together and states the main rules. `view` has the keys, and shows `briefing`, `whiteout`, `dashboard`, `route_map` and `debrief`.

// The tests' own model of what's in sight, and of where the driving view draws each building and
// flag. It repeats whiteout.stet and labels.stet on purpose, so don't share code with them.
import extra/tui { Frame, Style }
import ./geometry { Ring, Vector }
import ./palette
import ./pictures { glyphs, magenta }
import ./plot { Cell, Viewport }
import ./rescue { Rescue }

pub fn circle_radius(game: Rescue) -> Size {
  if game.mountain.weather() is :squall { 2000 } else { 4000 }
}

pub fn is_in_sight(game: Rescue, place: Vector) -> Bool {
  Ring { center: game.mountain.tractor, radius: circle_radius(game) }.contains(place)
}

// Where something that's really at `place` belongs on a screen that's centered on the estimate.
pub fn apparent(game: Rescue, place: Vector) -> Vector {
  game.navigator.ring.center.plus(place.minus(game.mountain.tractor))
}

// The buildings and flags as they should appear, on an otherwise empty frame. What's out of sight
// is placed by belief alone, and goes underneath. A remembered flag goes under the names too.
pub fn expected_landmarks(game: Rescue, viewport: Viewport) -> Frame {
  var frame = Frame.new((viewport.columns, viewport.rows))
  for is_seen in [false, true] { add_landmarks(edit frame, game, viewport, is_seen) }

  // The tractor covers whatever is at the center.
  frame.put(viewport.columns / 2, viewport.rows / 2, " ", Style {})
  frame
}

fn add_landmarks(edit frame: Frame, game: Rescue, viewport: Viewport, is_seen: Bool) {
  buildings = game.mountain.chart.buildings()
  for index in [0, 1, 2, 3, 4].sorted_by(it => not viewport.shows(viewport.cell(buildings[it]))) {
    (place, name) = (buildings[index], ["Hut", "A", "B", "C", "D"][index])
    if is_in_sight(game, place) != is_seen { continue }
    ink = Style { color: palette.ink }
    if is_seen {
      cell = viewport.cell(apparent(game, place))
      left = cell.column - (name.size + 1) / 2
      frame.put(left, cell.row - 1, "◢{"█".repeat(name.size)}◣", ink)
      frame.put(left, cell.row, " {name} ", palette.building)
    } else {
      var cell = viewport.cell_toward(place, 2)
      if not viewport.shows(viewport.cell(place)) { cell = slid(frame, viewport, place, name) }
      frame.put(cell.column - name.size / 2, cell.row, "{name}?", ink)
    }
  }

  for index, flag in game.mountain.flags.planted {
    if flag.buried_at_depth <= game.route.size { continue }
    if Ring { center: game.mountain.tractor, radius: 10_000 }.contains(flag.place) != is_seen {
      continue
    }

    mark = game.navigator.flag_marks[index]
    cell = viewport.cell(if is_seen { apparent(game, flag.place) } else { mark.center })
    color = if mark.radius == 0 { palette.red } else { magenta }
    shape = if not is_seen { "⚐" } else if is_in_sight(game, flag.place) { "⚑" } else { "✦" }
    is_on_a_name = glyphs(frame).any(it => it.cell == cell and it.style.color == palette.ink)
    if is_seen or not is_on_a_name { frame.put(cell.column, cell.row, shape, Style { color }) }
  }
}

// Walks both ways around the edge, a cell at a time, until the frame has room for the name.
fn slid(frame: Frame, viewport: Viewport, place: Vector, name: Str) -> Cell {
  (left, right) = (3 - frame.columns % 2, frame.columns - 3)
  (top, bottom) = (1 - frame.rows % 2, frame.rows - 1)
  var lap = List<Cell>()
  for column in left..right { lap.push(Cell { column, row: top }) }
  for row in top..bottom { lap.push(Cell { column: right, row }) }
  for column in reverse left + 1..right + 1 { lap.push(Cell { column, row: bottom }) }
  for row in reverse top + 1..bottom + 1 { lap.push(Cell { column: left, row }) }

  start = lap.find(viewport.cell_toward(place, 2)) else panic("it isn't on the edge")
  used = Set.of(glyphs(frame).filter(it => it.char != ' ').map(it => it.cell))
  for steps in 0..lap.size {
    free = [start - steps, start + steps].map(at => lap[at.floor_mod(lap.size)]).filter(cell => {
      first = cell.column - name.size / 2
      not used.any(it => it.row == cell.row and first - 1 <= it.column <= first + name.size + 1)
    })

    best = free.min_by(it => (viewport.place(it).minus(place).exact_length(), it.row, it.column))
    if best is some(cell) { return cell }
  }

  panic("there's no room")
}

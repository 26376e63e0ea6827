// The ring in the driving view, and the marks on the edge that take its place.
import extra/tui { Frame }
import ./compass { Heading, rough_bearing }
import ./controls { Controls }
import ./drivers { hold }
import ./geometry { Vector, meter }
import ./landmark_model { is_in_sight }
import ./palette
import ./pictures { Glyph, check_ring, dot_size, glyphs, view_columns, view_rows }
import ./players { Player, windshield }
import ./plot { Cell, Viewport }
import ./rescue { Rescue }
import ./weather { Grade }

// Whatever is in the ring's orange, but isn't its dots.
fn edge_marks(frame: Frame) -> List<Glyph> {
  glyphs(frame).filter(it => it.style.color == palette.imagined and not it.is_braille())
}

fn has_ring(frame: Frame) -> Bool {
  glyphs(frame).any(it => it.style.color == palette.imagined and it.is_braille())
}

// How far the view reaches from the estimate. No corner is further off than the top left one.
fn reach(viewport: Viewport) -> Int {
  middle = viewport.place(Cell { column: viewport.columns / 2, row: viewport.rows / 2 })
  half_cell = Vector { east: -dot_size(viewport), north: 2 * dot_size(viewport) }
  viewport.place(Cell { column: 0, row: 0 }).plus(half_cell).minus(middle).length()
}

// Expects a mark in each cell of the edge that has no name in it, and nowhere else.
fn check_marked_edge(frame: Frame) {
  free_edge = glyphs(frame)
    .filter(
      it => [0, frame.columns - 1].has(it.cell.column) or [0, frame.rows - 1].has(it.cell.row)
    )
    .filter(it => it.usual_color() != palette.ink)
  expect edge_marks(frame) == free_edge
  expect free_edge.all(it => not ` •|/-\~`.contains("{it.char}"))
}

test "the ring is drawn at its full radius, all around the estimate" {
  var whole_rings = 0
  for game in drivers.moments(1, each(:snowfall, :whiteout)) {
    (frame, viewport) = windshield(game)
    is_whole = check_ring(frame, viewport, game.navigator.ring)

    // The tractor can cover a smaller one, and a larger one runs off the screen.
    if 10 * meter <= game.navigator.ring.radius <= 125 * meter {
      expect is_whole
      whole_rings += 1
    }
  }

  expect whole_rings > 20
}

test "a ring that has outgrown the view is marked on all four sides, even when parked" {
  var player = Player.new(7)
  player.press("ww")
  player.wait(200)
  expect has_ring(player.picture()) and edge_marks(player.picture()).is_empty()
  player.wait(350)
  for keys in ["", "ss"] {
    player.press(keys)
    player.wait(1)
    cells = edge_marks(player.picture()).map(it => it.cell)
    expect not has_ring(player.picture())
    expect [0, view_columns - 1].all(column => cells.count(it => it.column == column) == view_rows)
    expect [0, view_rows - 1].all(row => cells.count(it => it.row == row) > 40)
  }

  player.press("m")
  expect has_ring(player.picture())
}

test "the edge is marked exactly when the ring is too large to be seen" (
  storm: u32,
  grade: Grade,
  heading: Heading,
  wider: u8,
  taller: u8,
) {
  var game = Rescue.new(storm, grade)
  (_, scale) = windshield(game, wider / 2, taller / 8)
  (limit, dot) = (reach(scale), dot_size(scale))
  while game.navigator.ring.radius < limit + 2 * dot {
    (frame, _) = windshield(game, wider / 2, taller / 8)
    radius = game.navigator.ring.radius
    is_marked = not edge_marks(frame).is_empty()
    if is_marked { check_marked_edge(frame) }

    // The ring is dotted, so its last dot can leave the view a little before the circle does.
    if radius < limit - dot { expect not is_marked }
    if radius > limit { expect is_marked }
    if radius >= 10 * meter { expect is_marked != has_ring(frame) }

    // Look at every tick while the ring first appears, and while it leaves.
    ticks = if 2 * dot < radius < limit - 4 * dot { (limit - radius) / 100 } else { 1 }
    hold(edit game, Controls { heading, gear: :high }, ticks)
  }
}

test "the marks go on the tick that a building comes into sight" {
  var player = Player.new(7)
  player.press("ww")
  player.fast_forward_to(550)
  goal = player.state.game.mountain.chart.buildings()[each(0..5)]
  buildings = player.state.game.mountain.chart.buildings()
  while not buildings.any(place => is_in_sight(player.state.game, place)) {
    way = goal.minus(player.state.game.mountain.tractor)
    if way.length() < 45 * meter { check_marked_edge(player.picture()) }
    player.state.game.controls.heading = rough_bearing(way)
    player.wait(1)
  }

  expect player.screen().contains("Position  sure") and edge_marks(player.picture()).is_empty()
}

// The whole mountain on one sheet of paper, with routes drawn on it.
import extra/tui { Color, Frame, Style }
import ./chart { Chart, buildings_in_order, hut }
import ./geometry { Vector, meter }
import ./labels { Name }
import ./palette { Looks, on_paper }
import ./plot { Cell, Sketch, Viewport }
import ./rescue { Rescue }
import ./wording

const margin = 25 * meter

// A flag, the T or the ?.
data Pin { place: Vector, glyph: Text, style: Style }

// The chart that's read during the rescue. It mustn't use a true position, even to choose its
// scale.
pub fn draw_belief(edit frame: Frame, game: Rescue, looks: Looks) {
  ring = game.navigator.ring
  imagined = game.route.map(point => point.imagined.center)
  corner = Vector { east: ring.radius, north: ring.radius }
  corners: List<Vector> = [ring.center.plus(corner), ring.center.minus(corner)]
  viewport = blank_sheet(edit frame, game.mountain.chart, imagined + corners)

  Sketch.of(viewport, imagined).draw(edit frame, on_paper(palette.faint))
  Sketch.of_ring(viewport, ring).draw(edit frame, on_paper(palette.imagined))
  var pins = List<Pin>()
  for (_, mark) in game.marks_of_standing_flags() {
    style = Style { ..looks.flag(mark.radius), background: palette.white, bold: true }
    pins.push(Pin { place: mark.center, glyph: "⚐", style })
  }

  pins.push(route_end(ring.center, "?", palette.imagined))
  draw_marks(edit frame, viewport, game.mountain.chart, pins)
}

// Lays the first `imagined_ticks` of the imagined route over the first `actual_ticks` of the real
// one.
pub fn draw_comparison(
  edit frame: Frame,
  game: Rescue,
  actual_ticks: Size,
  imagined_ticks: Size,
  looks: Looks,
) {
  actual = game.route.map(point => point.actual)
  imagined = game.route.map(point => point.imagined.center)
  viewport = blank_sheet(edit frame, game.mountain.chart, actual + imagined)

  under = Sketch.of(viewport, actual[..actual_ticks])
  over = Sketch.of(viewport, imagined[..imagined_ticks])
  under.draw(edit frame, looks.traveled_route)
  over.draw(edit frame, looks.imagined_route)
  under.overlap(over).draw(edit frame, looks.both_routes)

  flags = game.mountain.flags
  var pins = List<Pin>()

  // The standing flags come last, so that a buried one in the same cell can't cover them.
  for flag in flags.planted.sorted_by(flag => flags.is_standing(flag)) {
    glyph = if flags.is_standing(flag) { "⚑" } else { "x" }
    pins.push(Pin { place: flag.place, glyph, style: on_paper(palette.red) })
  }

  if imagined[..imagined_ticks].last() is some(place) {
    pins.push(route_end(place, "?", palette.imagined))
  }

  if actual[..actual_ticks].last() is some(place) {
    pins.push(route_end(place, "T", palette.actual))
  }

  draw_marks(edit frame, viewport, game.mountain.chart, pins)
}

fn route_end(place: Vector, glyph: Str, color: Color) -> Pin {
  Pin { place, glyph, style: Style { ..on_paper(color), reverse: true } }
}

// Fills the frame with paper, at a scale that shows every building and all of these places. The
// bottom row is kept for the scale bar.
fn blank_sheet(edit frame: Frame, plan: Chart, take places: List<Vector>) -> Viewport {
  for row in 0..frame.rows {
    frame.put(0, row, " ".repeat(frame.columns), on_paper(palette.ink))
  }

  places.extend(plan.buildings())
  var low = hut, high = hut
  for place in places {
    low = Vector { east: min(low.east, place.east), north: min(low.north, place.north) }
    high = Vector { east: max(high.east, place.east), north: max(high.north, place.north) }
  }

  half = Vector { east: (high.east - low.east) / 2, north: (high.north - low.north) / 2 }
  extent = half.plus(Vector { east: margin, north: margin })
  viewport = Viewport.new(frame.columns, max(frame.rows - 1, 0), low.plus(half), extent)
  draw_scale_bar(edit frame, viewport)
  viewport
}

fn draw_scale_bar(edit frame: Frame, viewport: Viewport) {
  length = round_length(viewport.columns / 3 * viewport.cell_width())

  // Rounded down, it's within a cell whether it's measured between its ticks or over its whole
  // width.
  steps = length / viewport.cell_width()
  if steps == 0 { return }
  bar = " ├{"─".repeat(steps - 1)}┤ {wording.distance(length)}"

  // A label that was cut off could be misread.
  if bar.char_count() <= frame.columns { frame.put(0, frame.rows - 1, bar, on_paper(palette.ink)) }
}

// The longest of 1, 2, 5, 10, 20, 50 and so on meters that's within `limit`, or else 0.
fn round_length(limit: Int) -> Int {
  var unit = meter
  while 10 * unit <= limit { unit *= 10 }
  [5 * unit, 2 * unit, unit].first_where(length => length <= limit) else 0
}

// A later pin covers an earlier one, and the buildings' letters make way for them all.
fn draw_marks(edit frame: Frame, viewport: Viewport, plan: Chart, pins: [Pin]) {
  letters = buildings_in_order.map(it => Name { text: it.letter(), place: plan.locate(it) })
  covered = pins.map(pin => viewport.cell(pin.place))
  for label in labels.arrange_on_map(viewport, letters, covered) {
    frame.put(label.center.column, label.center.row, label.name.text, palette.building)
  }

  // The pins go on top, since a tiny map has no free cell for a letter.
  for pin in pins {
    cell = viewport.cell(pin.place)
    frame.put(cell.column, cell.row, pin.glyph, pin.style)
  }
}

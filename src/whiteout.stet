// The view from above the cab: blowing snow, a small clear circle, and the driver's chart marks.
//
// The screen is centered on the estimate. Real things are drawn only inside the circle, apart from
// the flags' lamps. They're at their offsets from the tractor, so the picture doesn't give the true
// position away.
import random
import extra/tui { Color, Frame, Style }
import ./chart { buildings_in_order }
import ./compass { Heading }
import ./controls { ticks_per_second }
import ./geometry { Ring, Vector, meter }
import ./labels { Name }
import ./navigator { Landmark }
import ./palette { Looks }
import ./plot { Cell, Sketch, Viewport }
import ./rescue { Rescue }
import ./weather { Weather }

const extent = Vector { east: 125 * meter, north: 125 * meter }
const ticks_to_erase_tracks = 15 * ticks_per_second
const dusk_ticks = 60 * ticks_per_second
const clear_ground = Color.numbered(153)

// How the weather looks outside the circle. The 256 colors end with a ramp of grays from 232 to
// 255, and dusk takes the backdrop `dusk_steps` down it. The rarities are for `is_speckled`.
data Look { gray: Int, dusk_steps: Int, streak_rarity: Int, dot_rarity: Int }

table look(weather: Weather) -> Look {
  :steady => Look { gray: 252, dusk_steps: 6, streak_rarity: 17, dot_rarity: 11 }
  :squall => Look { gray: 236, dusk_steps: 4, streak_rarity: 4, dot_rarity: 6 }
}

// `marked` has the cells in which something has been drawn over the snow.
type Scene {
  game: read Rescue,
  viewport: Viewport,
  weather: Weather,
  looks: Looks,
  marked: Set<Cell> = Set(),
}

pub fn draw(edit frame: Frame, game: Rescue, snow_blown: Vector, looks: Looks) {
  viewport = Viewport.new(frame.columns, frame.rows, game.navigator.ring.center, extent)
  var scene = Scene { game, viewport, weather: game.mountain.weather(), looks }
  scene.draw_ground_and_snow(edit frame, snow_blown)
  scene.draw_course(edit frame)
  scene.draw_tracks(edit frame)
  scene.draw_ring(edit frame)

  // In this order, a mark from the chart can't hide something that's really there.
  scene.draw_believed(edit frame)
  scene.draw_seen(edit frame)
  scene.draw_tractor(edit frame)
  if scene.weather is :squall { scene.part_snow(edit frame) }
}

fn Scene.estimate(self) -> Vector { @game.navigator.ring.center }

fn Scene.is_clear(self, cell: Cell) -> Bool {
  Ring { center: @estimate(), radius: @weather.sight }.contains(@viewport.place(cell))
}

// The whiteout darkens through the last minute of daylight.
fn Scene.backdrop(self) -> Color {
  dusk = max(dusk_ticks - @game.ticks_until_dark(), 0)
  :numbered(u8(look(@weather).gray - look(@weather).dusk_steps * dusk / dusk_ticks))
}

// Fits a style to the ground or the snow that's behind a cell, unless it has its own background.
fn Scene.style_at(self, cell: Cell, style: Style) -> Style {
  if style.background is not :usual { return style }
  if @is_clear(cell) { return Style { ..style, background: clear_ground } }
  color = if @weather is :squall { palette.in_the_dark(style.color) } else { style.color }
  Style { ..style, color, background: @backdrop() }
}

// Writes text that's centered on a cell.
fn Scene.put(edit self, edit frame: Frame, center: Cell, text: Str, style: Style) {
  var cell = Cell { ..center, column: labels.first_column(center, text) }
  for char in text.chars {
    frame.put(cell.column, cell.row, "{char}", @style_at(cell, style))
    @marked.add(cell)
    cell.column += 1
  }
}

fn Scene.put_sketch(edit self, edit frame: Frame, sketch: Sketch, color: Color) {
  for (cell, glyph) in sketch.glyphs() {
    @put(edit frame, cell, glyph, Style { color, bold: true })
  }
}

// A fixed pattern that picks about one square of a grid in `rarity`.
fn is_speckled(x: Int, y: Int, rarity: Int) -> Bool {
  var rng = random.stream(x, y)
  rng.below(rarity) == 0
}

// Fills the frame, with the ground inside the circle and the falling snow outside it.
fn Scene.draw_ground_and_snow(self, edit frame: Frame, blown: Vector) {
  flake = streak(@game.mountain.wind.gust.toward)
  ripples = @ripple_shift()

  // A cell is twice as tall as it's wide.
  across = blown.east.floor_div(meter)
  up = blown.north.floor_div(2 * meter)
  for row in 0..frame.rows {
    for column in 0..frame.columns {
      cell = Cell { column, row }
      glyph = if @is_clear(cell) {
        if is_speckled(column + ripples.column, row + ripples.row, 9) { "~" } else { " " }
      } else if is_speckled(column - across, row + up, look(@weather).streak_rarity) {
        flake
      } else if is_speckled(column - across / 2, row + up / 2, look(@weather).dot_rarity) {
        "•"
      } else {
        " "
      }

      color = if glyph == flake { palette.streak } else { palette.white }
      frame.put(column, row, glyph, @style_at(cell, Style { color, bold: true }))
    }
  }
}

// How far the ripples' pattern has scrolled. They lie on the ground, so they go by the tractor's
// true position alone, and don't jump when a landmark corrects the estimate. The viewport measures
// from the estimate, so adding that cancels it out.
//
// The pattern is random and has no landmark in it, so it shows how the tractor moves, and not where
// it is.
fn Scene.ripple_shift(self) -> Cell { @viewport.cell(@estimate().plus(@game.mountain.tractor)) }

// Leaves a gap on each side of all that's been drawn, or without color it would be lost in the
// snow.
fn Scene.part_snow(self, edit frame: Frame) {
  for mark in @marked {
    for column in [mark.column - 1, mark.column + 1] {
      cell = Cell { ..mark, column }
      if not @marked.has(cell) and not @is_clear(cell) {
        frame.put(column, cell.row, " ", @style_at(cell, Style { color: palette.white }))
      }
    }
  }
}

table streak(wind: Heading) -> Str {
  :n or :s                                   => "|"
  :e or :w                                   => "-"
  :nne or :ne or :ene or :ssw or :sw or :wsw => "/"
  :nnw or :nw or :wnw or :sse or :se or :ese => "\\"
}

// A dotted line shows where the tractor is aimed.
fn Scene.draw_course(edit self, edit frame: Frame) {
  var course = Sketch.new(@viewport)
  for meters in 15..=105 by 15 {
    course.add(@estimate().plus(@game.controls.heading.step(meters * meter)))
  }

  @put_sketch(edit frame, course, palette.faint)
}

// The tracks break up as they age, until none are left.
fn Scene.draw_tracks(edit self, edit frame: Frame) {
  var tracks = Sketch.new(@viewport)
  route = @game.route
  for tick in max(route.size - ticks_to_erase_tracks, 0)..route.size {
    var rng = random.new(tick)
    is_erased = route.size - tick > rng.between(ticks_to_erase_tracks / 8, ticks_to_erase_tracks)
    place = route[tick].actual
    if not is_erased and @game.mountain.is_in_circle(place) {
      tracks.add(@estimate().plus(place.minus(@game.mountain.tractor)))
    }
  }

  @put_sketch(edit frame, tracks, palette.actual)
}

fn Scene.draw_ring(edit self, edit frame: Frame) {
  ring = Sketch.of_ring(@viewport, @game.navigator.ring)
  @put_sketch(edit frame, ring, palette.imagined)

  // A ring has no dots in view if it's too small to draw, or else if it's too large.
  if ring.is_empty() and @viewport.can_resolve(@game.navigator.ring.radius) {
    @mark_edge(edit frame)
  }
}

// The marks point outward, to where the ring is.
fn Scene.mark_edge(edit self, edit frame: Frame) {
  style = Style { color: palette.imagined, bold: true }
  for row in 0..frame.rows {
    @put(edit frame, Cell { column: 0, row }, "◄", style)
    @put(edit frame, Cell { column: frame.columns - 1, row }, "►", style)
  }

  for column in 0..frame.columns {
    @put(edit frame, Cell { column, row: 0 }, "▲", style)
    @put(edit frame, Cell { column, row: frame.rows - 1 }, "▼", style)
  }
}

// Where a landmark appears, if it's in sight.
fn Scene.seen_at(self, landmark: Landmark) -> Cell? {
  sightings = @game.mountain.sightings()
  sighting = try sightings.first_where(seen => seen.landmark == landmark)
  @viewport.cell(@estimate().plus(sighting.offset))
}

// The standing flags and buildings that are out of sight, with the names on top.
fn Scene.draw_believed(edit self, edit frame: Frame) {
  for (index, mark) in @game.marks_of_standing_flags() {
    if @seen_at(:flag(index)) is none {
      @put(edit frame, @viewport.cell(mark.center), "⚐", @looks.flag(mark.radius))
    }
  }

  var unseen = List<Name>()
  for building in buildings_in_order {
    place = @game.mountain.chart.locate(building)
    if @seen_at(:building(place)) is none {
      unseen.push(Name { text: "{building.short_name()}?", place })
    }
  }

  // In a view that's too small to keep the names apart, the first choice goes on top.
  for label in reverse labels.arrange_in_driving_view(@viewport, unseen) {
    @put(edit frame, label.center, label.name.text, Style { color: palette.ink })
  }
}

fn Scene.draw_seen(edit self, edit frame: Frame) {
  for building in buildings_in_order {
    cell = @seen_at(:building(@game.mountain.chart.locate(building))) else continue
    name = building.short_name()
    roof = "◢{"█".repeat(name.size)}◣"
    @put(edit frame, Cell { ..cell, row: cell.row - 1 }, roof, Style { color: palette.ink })
    @put(edit frame, cell, " {name} ", palette.building)
  }

  for index, mark in @game.navigator.flag_marks {
    cell = @seen_at(:flag(index)) else continue
    style = @looks.flag(mark.radius)
    if @game.mountain.is_in_circle(@game.mountain.flags.planted[index].place) {
      @put(edit frame, cell, "⚑", style)
    } else {
      @put(edit frame, cell, "✦", Style { ..style, background: palette.lamplight, bold: true })
    }
  }
}

fn Scene.draw_tractor(edit self, edit frame: Frame) {
  style = Style { color: palette.white, background: palette.red, bold: true }
  @put(edit frame, @viewport.cell(@estimate()), arrow(@game.controls.heading), style)
}

table arrow(heading: Heading) -> Str {
  :n                  => "↑"
  :nne or :ne or :ene => "↗"
  :e                  => "→"
  :ese or :se or :sse => "↘"
  :s                  => "↓"
  :ssw or :sw or :wsw => "↙"
  :w                  => "←"
  :wnw or :nw or :nnw => "↖"
}

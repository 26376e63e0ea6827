// Reads a picture back from the screen, so that tests can measure what the player is shown.
import extra/tui { Color, Frame, Style }
import ./geometry { Ring, Vector }
import ./palette
import ./plot { Cell, Viewport }

// The tests state these figures for themselves, so that a change to the program's is noticed.

// The driving view and the chart, on a terminal of 80 by 24. The ending's map has one more row.
pub const view_columns = 53
pub const view_rows = 22

// A blind flag.
pub const magenta = Color.numbered(127)

// The background inside the circle of visibility.
pub const ground_color = Color.numbered(153)

pub data Glyph { cell: Cell, char: Char, style: Style }

pub fn glyphs(frame: Frame) -> List<Glyph> {
  var found = List<Glyph>()
  for row, runs in frame.runs() {
    var column = 0
    for run in runs {
      for char in run.text.chars {
        found.push(Glyph { cell: Cell { column, row }, char, style: run.style })
        column += 1
      }
    }
  }

  found
}

pub fn Glyph.is_braille(self) -> Bool { 0x2800 <= Int(@char) <= 0x28ff }

pub fn Glyph.is_snow(self) -> Bool { `•|/-\`.contains("{@char}") }

// Its color as it would be outside a squall.
pub fn Glyph.usual_color(self) -> Color {
  match @style.color {
    :numbered(255) => palette.ink
    :numbered(196) => palette.red
    :numbered(201) => magenta
    else => @style.color
  }
}

// What's left of its style on a terminal without color. Bold is too faint a difference to count.
pub fn Glyph.look(self) -> Style {
  Style { ..@style, color: :usual, background: :usual, bold: false }
}

pub fn uses_color(frame: Frame, color: Color) -> Bool {
  frame.runs().any(row => row.any(run => run.style.color == color))
}

pub fn flag_glyphs(frame: Frame) -> List<Glyph> {
  glyphs(frame).filter(it => it.char is '⚑' | '✦' | '⚐')
}

pub fn flag_shapes(frame: Frame) -> List<Char> { flag_glyphs(frame).map(it => it.char) }

// The first character of the legend's sample that has this meaning.
pub fn legend_sample(screen: Frame, meaning: Str) -> Glyph {
  row = screen.text().lines().find_where(line => line.contains(meaning))
    else panic("it isn't in the legend")
  glyphs(screen)
      .first_where(it => it.cell.row == row and it.cell.column >= view_columns and it.is_braille())
    else panic("it has no sample")
}

// How bright one of the 256 colors looks, from 0 to 1.
pub fn luminance(color: Color) -> F64 {
  :numbered(number) = color else panic("it isn't one of the 256")
  code = Int(number)
  levels = if code >= 232 {
    List.filled(3, 8 + 10 * (code - 232))
  } else {
    [36, 6, 1].map(step => [0, 95, 135, 175, 215, 255][(code - 16) / step % 6])
  }

  linear = levels.map(level => ((F64(level) / 255.0 + 0.055) / 1.055).pow(2.4))
  0.2126 * linear[0] + 0.7152 * linear[1] + 0.0722 * linear[2]
}

// How well it stands out from its background, from 1 for not at all to 21 for black on white.
pub fn Glyph.contrast(self) -> F64 {
  (front, back) = (luminance(@style.color) + 0.05, luminance(@style.background) + 0.05)
  if front > back { front / back } else { back / front }
}

// How much ground one Braille dot covers.
pub fn dot_size(viewport: Viewport) -> Int {
  (left, right) = (Cell { column: 0, row: 0 }, Cell { column: 1, row: 0 })
  viewport.place(right).minus(viewport.place(left)).east / 2
}

// For each bit of a Braille character, how many half dots it is east and north of the cell's
// center.
const dot_offsets = [(-1, 3), (-1, 1), (-1, -1), (1, 3), (1, 1), (1, -1), (-1, -3), (1, -3)]

// The place on the ground of each Braille dot that has this color.
pub fn dots(frame: Frame, viewport: Viewport, color: Color) -> List<Vector> {
  size = dot_size(viewport)
  var places = List<Vector>()
  for glyph in glyphs(frame) {
    if not glyph.is_braille() or glyph.style.color != color { continue }
    for bit, (east, north) in dot_offsets {
      if (Int(glyph.char) >> bit) % 2 == 0 { continue }
      offset = Vector { east: east * size / 2, north: north * size / 2 }
      places.push(viewport.place(glyph.cell).plus(offset))
    }
  }

  places
}

pub fn degrees_between(one: Vector, other: Vector) -> F64 {
  cross = one.east * other.north - one.north * other.east
  dot = one.east * other.east + one.north * other.north
  F64(cross).atan2(F64(dot)).to_degrees().abs()
}

// Whether `place` is within a dot of one of `others`.
pub fn is_beside(place: Vector, others: [Vector], viewport: Viewport) -> Bool {
  around = Ring { center: place, radius: dot_size(viewport) }
  others.any(other => around.contains(other))
}

// Expects every orange dot to be on the ring's edge. It returns true if they go all the way around.
pub fn check_ring(frame: Frame, viewport: Viewport, ring: Ring) -> Bool {
  spokes = dots(frame, viewport, palette.imagined).map(dot => dot.minus(ring.center))
  expect spokes.all(spoke => (spoke.length() - ring.radius).abs() <= dot_size(viewport))
  Set.of(spokes.map(spoke => (spoke.east > 0, spoke.north > 0))).size == 4
}

// Puts places on the screen, with north up. Curves are drawn in Braille, whose cells have 2 by 4
// dots. That makes the dots about square, so a ring comes out round.
import math { tau }
import extra/tui { Frame, Style }
import ./geometry { Ring, Vector }

pub data Cell { column: Int, row: Int }

pub type Viewport {
  pub readonly columns: Size,
  pub readonly rows: Size,
  center: Vector,
  dot_size: Int,
} where dot_size > 0

// The closest view that shows `extent` on each side of `center`.
pub fn Viewport.new(columns: Size, rows: Size, center: Vector, extent: Vector) -> Viewport {
  // The center is in the middle of a cell, which can leave one side a little short.
  dots_across = max(columns - 2, 1)
  dots_up = max(2 * rows - 3, 1)
  dot_size = max(extent.east.ceil_div(dots_across), extent.north.ceil_div(dots_up))
  Viewport { columns, rows, center, dot_size: max(dot_size, 1) }
}

fn Viewport.middle(self) -> Cell { Cell { column: @columns / 2, row: @rows / 2 } }

fn Viewport.dot(self, place: Vector) -> (Int, Int) {
  offset = place.minus(@center)
  x = 2 * @middle().column + 1 + offset.east.floor_div(@dot_size)
  y = 4 * @middle().row + 2 + (-offset.north).floor_div(@dot_size)
  (x, y)
}

// The cell may be off the screen.
pub fn Viewport.cell(self, place: Vector) -> Cell {
  (x, y) = @dot(place)
  Cell { column: x.floor_div(2), row: y.floor_div(4) }
}

// The place at the center of a cell.
pub fn Viewport.place(self, cell: Cell) -> Vector {
  east = (cell.column - @middle().column) * 2 * @dot_size
  north = (@middle().row - cell.row) * 4 * @dot_size
  @center.plus(Vector { east, north })
}

pub fn Viewport.shows(self, cell: Cell) -> Bool {
  0 <= cell.column < @columns and 0 <= cell.row < @rows
}

// How much ground a cell covers from west to east.
pub fn Viewport.cell_width(self) -> Int { 2 * @dot_size }

// Whether something this long takes up at least a dot.
pub fn Viewport.can_resolve(self, length: Size) -> Bool { length >= @dot_size }

// How many columns and rows there are on both sides of the middle, with `margin` columns to spare.
fn Viewport.reach(self, margin: Size) -> (Int, Int) {
  (max((@columns - 1) / 2 - margin, 0), max((@rows - 1) / 2, 0))
}

// Like `cell`, but a far place is drawn in along its bearing until it's on the screen, with
// `margin` columns to spare.
pub fn Viewport.cell_toward(self, place: Vector, margin: Size) -> Cell {
  cell = @cell(place)
  var across = cell.column - @middle().column, down = cell.row - @middle().row
  (max_across, max_down) = @reach(margin)
  if across.abs() > max_across {
    (across, down) = (across.sign() * max_across, down * max_across / across.abs())
  }

  if down.abs() > max_down {
    (across, down) = (across * max_down / down.abs(), down.sign() * max_down)
  }

  Cell { column: @middle().column + across, row: @middle().row + down }
}

// The cells that `cell_toward` draws far places in to, in reading order.
pub fn Viewport.edge(self, margin: Size) -> List<Cell> {
  claim every row in 1..@rows { result.any(cell => cell.row == row) }

  (max_across, max_down) = @reach(margin)
  (left, right) = (@middle().column - max_across, @middle().column + max_across)
  (top, bottom) = (@middle().row - max_down, @middle().row + max_down)
  var cells = List<Cell>()
  for row in top..bottom + 1 {
    cells.push(Cell { column: left, row })
    if row == top or row == bottom {
      for column in left + 1..right { cells.push(Cell { column, row }) }
    }

    cells.push(Cell { column: right, row })
  }

  cells
}

// A drawing in dots. What falls outside the viewport is left out.
pub type Sketch { viewport: Viewport, dots: Map<Cell, u8> = Map() }

const blank_braille: u32 = 0x2800

// Unicode's bit for each dot of a cell, by row and then column.
const dot_bits: [[u8; 2]; 4] = [[0x01, 0x08], [0x02, 0x10], [0x04, 0x20], [0x40, 0x80]]

pub fn Sketch.new(viewport: Viewport) -> Sketch { Sketch { viewport } }

pub fn Sketch.of(viewport: Viewport, places: [Vector]) -> Sketch {
  var sketch = Sketch.new(viewport)
  for place in places { sketch.add(place) }
  sketch
}

pub fn Sketch.add(edit self, place: Vector) {
  cell = @viewport.cell(place)
  if not @viewport.shows(cell) { return }
  (x, y) = @viewport.dot(place)
  @dots.get_or_insert(cell, 0) |= dot_bits[y.floor_mod(4)][x.floor_mod(2)]
}

// A dotted circle, or nothing if it's too small to see.
pub fn Sketch.of_ring(viewport: Viewport, ring: Ring) -> Sketch {
  var sketch = Sketch.new(viewport)
  count = 4 * (ring.radius / viewport.dot_size)
  for index in 0..count {
    angle = tau * F64(index) / F64(count)
    east = (F64(ring.radius) * angle.cos()).round().to_int() else panic("it's within the radius")
    north = (F64(ring.radius) * angle.sin()).round().to_int() else panic("it's within the radius")
    sketch.add(ring.center.plus(Vector { east, north }))
  }

  sketch
}

pub fn Sketch.is_empty(self) -> Bool { @dots.is_empty() }

// The cells that both sketches use, with the dots of both. A cell can have only one color.
pub fn Sketch.overlap(self, other: Sketch) -> Sketch {
  var both = Sketch.new(@viewport)
  for cell, bits in @dots {
    if other.dots.get(cell) is some(more) { both.dots[cell] = bits | more }
  }

  both
}

// Each cell that has dots, with its character.
pub fn Sketch.glyphs(self) -> List<(Cell, Text)> {
  @dots.map((cell, bits) => {
    glyph = Char.of(blank_braille + bits) else panic("every Braille pattern is a character")
    (cell, "{glyph}")
  })
}

pub fn Sketch.draw(self, edit frame: Frame, style: Style) {
  for (cell, glyph) in @glyphs() { frame.put(cell.column, cell.row, glyph, style) }
}

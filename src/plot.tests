// Each dot is 10 wide, and the middle cell is (5, 2).
fn small() -> Viewport {
  Viewport.new(11, 5, Vector {}, Vector { east: 70, north: 70 })
}

test "north is up and east is right" {
  expect small().cell(Vector { east: 40, north: 40 }) == Cell { column: 7, row: 1 }
}

test "a cell's place is in that cell" (column: i8, row: i8) {
  expect small().cell(small().place(Cell { column, row })) == Cell { column, row }
}

test "a viewport shows all of its extent" (columns: u8, rows: u8, east: u16, north: u16) {
  (center, extent) = (Vector { east: -77, north: 31 }, Vector { east, north })
  viewport = Viewport.new(3 + Size(columns), 2 + Size(rows), center, extent)
  expect viewport.shows(viewport.cell(center.plus(extent)))
  expect viewport.shows(viewport.cell(center.minus(extent)))
}

test "a far place is pinned to the edge, on its bearing" {
  expect small().cell_toward(Vector { east: -9000 }, 1) == Cell { column: 1, row: 2 }
  expect small().cell_toward(Vector { east: 8000, north: 8000 }, 1) == Cell { column: 9, row: 0 }
  expect small().cell_toward(Vector { east: 20 }, 1) == Cell { column: 6, row: 2 }
}

test "a pinned place is on the screen, and within a cell of its bearing" (east: i16, north: i16) {
  (far, pinned) =
    (small().cell(Vector { east, north }), small().cell_toward(Vector { east, north }, 1))
  expect 1 <= pinned.column <= 9 and 0 <= pinned.row <= 4
  (across, down) = (far.column - 5, far.row - 2)
  (pinned_across, pinned_down) = (pinned.column - 5, pinned.row - 2)
  expect pinned == far or pinned_across.abs() == 4 or pinned_down.abs() == 2
  expect across * pinned_across + down * pinned_down >= 0
  expect (across * pinned_down - down * pinned_across).abs() <= across.abs() + down.abs()
}

test "dots in one cell share a character, and those off the screen are left out" {
  var sketch = Sketch.new(small())
  sketch.add(Vector { east: -5, north: 15 })
  sketch.add(Vector { east: 5, north: -15 })
  sketch.add(Vector { east: 500 })
  expect sketch.glyphs() == [(Cell { column: 5, row: 2 }, "⢁")]
}

test "a ring is hollow" {
  sketch = Sketch.of_ring(small(), Ring { center: Vector {}, radius: 60 })
  expect sketch.dots.has(Cell { column: 2, row: 2 }) and sketch.dots.has(Cell { column: 8, row: 2 })
  expect not sketch.dots.has(Cell { column: 5, row: 2 })
}

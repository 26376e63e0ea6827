import ./pictures { view_columns, view_rows }

// Arranges names for places in these cells, in the driving view of an 80 by 24 terminal.
fn arranged(cells: List<(Text, Int, Int)>) -> List<(Text, Int, Int)> {
  viewport = Viewport.new(view_columns, view_rows, Vector {}, Vector {})
  names =
    cells.map(((text, column, row)) => Name { text, place: viewport.place(Cell { column, row }) })
  arrange_in_driving_view(viewport, names)
    .map(it => (it.name.text, it.center.column, it.center.row))
}

// Arranges the letters H, A, B and so on for these cells, on a map of 9 by 5.
fn lettered(homes: List<(Int, Int)>, covered: List<(Int, Int)>) -> List<(Text, Int, Int)> {
  viewport = Viewport.new(9, 5, Vector {}, Vector {})
  var letters = List<Name>()
  for index, (column, row) in homes {
    letters.push(Name {
      text: "HABCD"[index..index + 1],
      place: viewport.place(Cell { column, row }),
    })
  }

  arrange_on_map(viewport, letters, covered.map(((column, row)) => Cell { column, row }))
    .map(it => (it.name.text, it.center.column, it.center.row))
}

// ## Names in the driving view

test "even the hut makes way for a shelter that's within the view" {
  expect arranged([("Hut?", 26, 40), ("A?", 27, 21)]) == [("A?", 27, 21), ("Hut?", 23, 21)]
}

test "on a side, a name moves by a row, toward its building" {
  expect arranged([("Hut?", 99, 11), ("A?", 99, 12)]) == [("Hut?", 50, 11), ("A?", 50, 12)]
  expect arranged([("Hut?", 99, 11), ("A?", 99, 10)]) == [("Hut?", 50, 11), ("A?", 50, 10)]
}

test "a name slides around a corner" {
  expect arranged([("Hut?", -22, 31), ("A?", -20, 31)]) == [("Hut?", 2, 21), ("A?", 2, 20)]
}

test "five names on one bearing spread out in order" {
  expect arranged([
    ("Hut?", 26, 40),
    ("A?", 27, 50),
    ("B?", 27, 60),
    ("C?", 27, 70),
    ("D?", 27, 80),
  ]) == [("Hut?", 26, 21), ("A?", 30, 21), ("B?", 22, 21), ("C?", 33, 21), ("D?", 19, 21)]
}

// ## Letters on the maps

test "a covered letter steps sideways, or else up or down, and stays on the map" {
  expect lettered([(4, 2)], [(5, 2)]) == [("H", 4, 2)]
  expect lettered([(4, 2)], [(4, 2), (3, 2)]) == [("H", 5, 2)]
  expect lettered([(4, 2)], [(4, 2), (3, 2), (5, 2), (4, 1)]) == [("H", 4, 3)]
  expect lettered([(0, 0)], [(0, 0), (1, 0)]) == [("H", 0, 1)]
}

test "a letter that moves doesn't take another's cell, and two in one cell both show" {
  expect lettered([(4, 2), (3, 2)], [(4, 2)]) == [("A", 3, 2), ("H", 5, 2)]
  expect lettered([(8, 2), (8, 2)], []) == [("H", 8, 2), ("A", 7, 2)]
}

// Finds room for the buildings' names in the driving view, and for their letters on the maps.
import ./geometry { Vector }
import ./plot { Cell, Viewport }

// The columns to spare on each side, so that the longest name fits on the screen.
const margin = 2

// A name, and where its building is believed to be.
pub data Name { text: Text, place: Vector }

fn Name.is_within(self, viewport: Viewport) -> Bool { viewport.shows(viewport.cell(@place)) }

pub data Label { name: Name, center: Cell }

// Where a text begins if it's centered on a cell.
pub fn first_column(center: Cell, text: Str) -> Int { center.column - (text.char_count() - 1) / 2 }

// Whether this has a free cell after it before `other` begins.
fn Label.is_left_of(self, other: Label) -> Bool {
  end = first_column(@center, @name.text) + @name.text.char_count()
  end < first_column(other.center, other.name.text)
}

fn Label.is_clear_of(self, other: Label) -> Bool {
  @center.row != other.center.row or @is_left_of(other) or other.is_left_of(self)
}

// The names of places within the view stay put. The others then choose places on the edge, in
// order.
pub fn arrange_in_driving_view(viewport: Viewport, names: [Name]) -> List<Label> {
  claim every name in names { result.any(label => label.name == name) }

  // With more rows than names, there's always room.
  claim if names.size < viewport.rows { are_legible(result, viewport) }

  var labels = List<Label>()
  for at, name in names {
    invariant labels.map(it => it.name) == names[..at].filter(it => it.is_within(viewport))
    invariant every label in labels { label.name.is_within(viewport) }

    if name.is_within(viewport) {
      labels.push(Label { name, center: viewport.cell_toward(name.place, margin) })
    }
  }

  for at, name in names {
    invariant labels.map(it => it.name)
      == names.filter(it => it.is_within(viewport))
        + names[..at].filter(it => not it.is_within(viewport))
    invariant labels.size == at + names[at..].count(it => it.is_within(viewport))
    invariant if names.size < viewport.rows { are_legible(labels, viewport) }

    if not name.is_within(viewport) {
      labels.push(nearest_free_on_view_edge(viewport, name, labels))
    }
  }

  labels
}

// Of two places that are equally near, it takes the one that's closer to the building.
fn nearest_free_on_view_edge(viewport: Viewport, name: Name, taken: [Label]) -> Label {
  claim result.name == name
  claim if taken.size + 1 < viewport.rows {
    every other in taken { are_apart(result, other) }
  }

  wanted = viewport.cell_toward(name.place, margin)
  free = viewport.edge(margin)
    .filter(center => taken.all(other => Label { name, center }.is_clear_of(other)))
  nearest = free.min_by(
    cell => (
      (cell.column - wanted.column).abs() + (cell.row - wanted.row).abs(),
      viewport.place(cell).minus(name.place).exact_length(),
    )
  )

  proof a_row_is_free(taken, viewport.rows)

  // Only a tiny view has no room.
  Label { name, center: nearest else wanted }
}

// Each letter has its building's cell on the map, unless that's covered or an earlier letter has
// it. The rest then take the nearest free cells, in order.
pub fn arrange_on_map(
  viewport: Viewport,
  letters: [Name],
  take covered: List<Cell>,
) -> List<Label> {
  var labels = List<Label>(), displaced = List<Name>()
  for name in letters {
    center = viewport.cell(name.place)
    if covered.has(center) {
      displaced.push(name)
    } else {
      covered.push(center)
      labels.push(Label { name, center })
    }
  }

  for name in displaced {
    center = nearest_free_on_map(viewport, name.place, covered)
    covered.push(center)
    labels.push(Label { name, center })
  }

  labels
}

// A cell is twice as tall as it's wide, so a step sideways is the shorter one.
fn nearest_free_on_map(viewport: Viewport, place: Vector, covered: [Cell]) -> Cell {
  wanted = viewport.cell(place)

  // Even if the covered cells are all in a line, they reach no further than this.
  reach = covered.size
  var free = List<Cell>()
  for row in wanted.row - reach..=wanted.row + reach {
    for column in wanted.column - reach..=wanted.column + reach {
      cell = Cell { column, row }
      if viewport.shows(cell) and not covered.has(cell) { free.push(cell) }
    }
  }

  nearest = free.min_by(cell => {
    (across, down) = ((cell.column - wanted.column).abs(), (cell.row - wanted.row).abs())
    (across + down, down, viewport.place(cell).minus(place).exact_length())
  })

  // Only a tiny map has no room.
  nearest else wanted
}

// Whether no character of one is on or beside a character of the other.
spec fn are_apart(one: Label, other: Label) -> Bool {
  gap = first_column(one.center, one.name.text) - first_column(other.center, other.name.text)
  one.center.row != other.center.row
    or gap > other.name.text.char_count()
    or -gap > one.name.text.char_count()
}

// No two touch, unless both buildings are within the view, where the chart keeps them far apart.
spec fn are_legible(labels: [Label], viewport: Viewport) -> Bool {
  every i in 0..labels.size, j in 0..i {
    are_apart(labels[i], labels[j])
      or (labels[i].name.is_within(viewport) and labels[j].name.is_within(viewport))
  }
}

proof fn a_row_is_free(taken: [Label], rows: Int) {
  claim if taken.size + 1 < rows {
    any row in 1..rows {
      every label in taken { label.center.row != row }
    }
  }

  used = taken.map(label => label.center.row)
  if rows >= 1 and every row in 1..rows { used.has(row) } {
    pigeonhole(range_list(1, rows), row => row, used)
  }
}

// Finds room in the driving view for the names of the buildings that are out of sight.
import ./geometry { Vector }
import ./plot { Cell, Viewport }

// The columns to spare on each side, so that the longest name fits on the screen.
const margin = 2

// A name, and where its building is believed to be.
pub data Name { text: Text, place: Vector }

pub data Label { name: Name, center: Cell }

// Where a text begins if it's centered on a cell.
pub fn first_column(center: Cell, text: Str) -> Int { center.column - (text.char_count() - 1) / 2 }

// Whether this has a free cell after it before `other` begins.
fn Label.is_left_of(self, other: Label) -> Bool {
  end = first_column(@center, @name.text) + @name.text.char_count()
  end < first_column(other.center, other.name.text)
}

fn Label.is_clear_of(self, other: Label) -> Bool {
  @center.row != other.center.row or @is_left_of(other) or other.is_left_of(self)
}

// The names of places within the view stay put. The others then choose places on the edge, in
// order.
pub fn arrange(viewport: Viewport, names: [Name]) -> List<Label> {
  var labels = List<Label>()
  for name in names {
    if viewport.shows(viewport.cell(name.place)) {
      labels.push(Label { name, center: viewport.cell_toward(name.place, margin) })
    }
  }

  for name in names {
    if not viewport.shows(viewport.cell(name.place)) {
      labels.push(nearest_free(viewport, name, labels))
    }
  }

  labels
}

// Of two places that are equally near, it takes the one that's closer to the building.
fn nearest_free(viewport: Viewport, name: Name, taken: [Label]) -> Label {
  wanted = viewport.cell_toward(name.place, margin)
  free = viewport.edge(margin)
    .filter(center => taken.all(other => Label { name, center }.is_clear_of(other)))
  nearest = free.min_by(
    cell => (
      (cell.column - wanted.column).abs() + (cell.row - wanted.row).abs(),
      viewport.place(cell).minus(name.place).exact_length(),
    )
  )

  // Only a tiny view has no room.
  Label { name, center: nearest else wanted }
}

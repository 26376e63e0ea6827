// The sixteen points of the compass.
import ./geometry { Vector, is_within }

// The columns are a step of length 1 in thousandths, rounded toward 0 so that none is too long.
pub table Heading | east: Int | north: Int {
  n               | 0         | 1000
  nne             | 382       | 923
  ne              | 707       | 707
  ene             | 923       | 382
  e               | 1000      | 0
  ese             | 923       | -382
  se              | 707       | -707
  sse             | 382       | -923
  s               | 0         | -1000
  ssw             | -382      | -923
  sw              | -707      | -707
  wsw             | -923      | -382
  w               | -1000     | 0
  wnw             | -923      | 382
  nw              | -707      | 707
  nnw             | -382      | 923
}

pub fn Heading.label(self) -> Text { @name.upper_ascii() }

// Turns clockwise, or the other way if `points` is negative.
pub fn Heading.turned(self, points: Int) -> Heading {
  Heading.all[(Int(self) + points).floor_mod(Heading.all.size)]
}

pub fn Heading.step(self, length: Size) -> Vector {
  claim is_within(result.east, result.north, length)

  proof scaled_step_is_within(@east, @north, length)
  Vector { east: @east * length / 1000, north: @north * length / 1000 }
}

proof fn scaled_step_is_within(east: Int, north: Int, length: Int) {
  require is_within(east, north, 1000) and length >= 0

  claim is_within(east * length / 1000, north * length / 1000, length)

  rounding_shortens(east * length)
  rounding_shortens(north * length)
}

proof fn rounding_shortens(thousandths: Int) {
  claim 1_000_000 * (thousandths / 1000) * (thousandths / 1000) <= thousandths * thousandths
}

// The point of the compass whose step goes furthest in this direction. The steps are rounded, so
// within a fifth of a degree of halfway between two points, it may not be the nearer. The dashboard
// and a landmark's news go by this. For anything new, use `exact_bearing`.
pub fn rough_bearing(direction: Vector) -> Heading {
  Heading.all.max_by(point => point.east * direction.east + point.north * direction.north)
    else panic("the compass has points")
}

// The point of the compass that's at the smallest angle to this direction.
pub fn exact_bearing(direction: Vector) -> Heading {
  degrees = F64(direction.east).atan2(F64(direction.north)).to_degrees()
  Heading.n.turned((degrees / 22.5).round().to_int() else panic("an angle is finite"))
}

expect Heading.n.turned(-1) == :nnw and Heading.nnw.turned(5) == :e
expect Heading.sw.step(100) == Vector { east: -70, north: -70 }

test "each point is a sixteenth of a turn clockwise from the last" {
  point = each(Heading.all)
  angle = (22.5 * F64(Int(point))).to_radians()
  expect (F64(point.east) - 1000.0 * angle.sin()).abs() < 1.0
  expect (F64(point.north) - 1000.0 * angle.cos()).abs() < 1.0
  expect rough_bearing(point.step(500)) == point and exact_bearing(point.step(500)) == point
}

test "the nearest point changes just halfway to the next" {
  point = each(Heading.all)
  (degrees, nearest) = each((11.24, point), (11.26, point.turned(1)))
  angle = (22.5 * F64(Int(point)) + degrees).to_radians()
  east = (1e6 * angle.sin()).to_int() else panic("it's finite")
  north = (1e6 * angle.cos()).to_int() else panic("it's finite")
  expect exact_bearing(Vector { east, north }) == nearest
}

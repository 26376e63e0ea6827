// Places and distances on the snow. They're whole centimeters, so no rounding can carry the tractor
// out of its ring.

pub const meter = 100

// A place, measured from the hut, or the step from one place to another.
pub data Vector { east: Int = 0, north: Int = 0 }

pub fn Vector.plus(self, other: Vector) -> Vector {
  Vector { east: @east + other.east, north: @north + other.north }
}

pub fn Vector.minus(self, other: Vector) -> Vector {
  Vector { east: @east - other.east, north: @north - other.north }
}

// This compares lengths exactly.
pub fn Vector.squared_length(self) -> Int { @east * @east + @north * @north }

// Rounded down.
pub fn Vector.length(self) -> Int { @squared_length().isqrt() }

pub fn Vector.exact_length(self) -> F64 { F64(@squared_length()).sqrt() }

// Whether a step this far east and north is no longer than `limit`.
pub spec fn is_within(east: Int, north: Int, limit: Int) -> Bool {
  limit >= 0 and east * east + north * north <= limit * limit
}

pub spec fn squared_distance(a: Vector, b: Vector) -> Int {
  (a.east - b.east) * (a.east - b.east) + (a.north - b.north) * (a.north - b.north)
}

pub spec fn are_within(a: Vector, b: Vector, limit: Int) -> Bool {
  is_within(a.east - b.east, a.north - b.north, limit)
}

// A circle, with its edge and all that's inside it.
pub data Ring { center: Vector, radius: Size = 0 }

pub fn Ring.contains(self, place: Vector) -> Bool {
  claim result == are_within(place, @center, @radius)

  place.minus(@center).squared_length() <= @radius * @radius
}

// Two steps together reach no further than their two limits added up.
pub proof fn triangle_inequality(x1: Int, y1: Int, limit1: Int, x2: Int, y2: Int, limit2: Int) {
  require is_within(x1, y1, limit1) and is_within(x2, y2, limit2)

  claim is_within(x1 + x2, y1 + y2, limit1 + limit2)

  dot = x1 * x2 + y1 * y2
  cross = x1 * y2 - y1 * x2
  (square1, square2) = (x1 * x1 + y1 * y1, x2 * x2 + y2 * y2)

  // Lagrange's identity, from which the dot product is at most the product of the limits.
  prove dot * dot + cross * cross == square1 * square2
  products_keep_order(square1, square2, limit1 * limit1, limit2 * limit2)
  side_is_within(dot, cross, limit1 * limit2)
}

proof fn products_keep_order(a: Int, b: Int, larger_a: Int, larger_b: Int) {
  require 0 <= a <= larger_a and 0 <= b <= larger_b

  claim a * b <= larger_a * larger_b
}

proof fn side_is_within(east: Int, north: Int, limit: Int) {
  require is_within(east, north, limit)

  claim east <= limit
}

expect Vector { east: -3, north: 4 }.length() == 5

test "a ring is round, and includes its edge" {
  ring = Ring { center: Vector { east: 10, north: 10 }, radius: 5 }
  expect ring.contains(Vector { east: 13, north: 6 })
  expect not ring.contains(Vector { east: 14, north: 6 })
}

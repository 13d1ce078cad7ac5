// Points on the map, and the facts about circles that the proofs of gliding rest on.
// Everything is in whole nanometers, so that no rule depends on how a float is rounded. They're
// that fine because each step is rounded to one, and a village can't be given up while all the
// rounding of a glide could still add up to a tick of gliding.

pub const centimeter = 10_000_000
pub const meter = 100 * centimeter
pub const kilometer = 1000 * meter

// A position or a displacement. x grows eastward, and y southward.
pub data Point { x: Int = 0, y: Int = 0 }

// Whether the displacement (x, y) is no longer than `length`.
pub spec fn is_within(x: Int, y: Int, length: Int) -> Bool {
  length >= 0 and x * x + y * y <= length * length
}

pub fn Point.is_near(self, other: Point, distance: Int) -> Bool {
  claim result == is_within(other.x - @x, other.y - @y, distance)

  (x, y) = ((other.x - @x).abs(), (other.y - @y).abs())
  if x > distance or y > distance { return false }

  // Whole centimeters settle nearly every case, and a browser is slow with larger squares.
  (across, down, rough) = (x / centimeter, y / centimeter, distance / centimeter)
  proof roughly(x, y, distance, across, down, rough)
  if across * across + down * down >= (rough + 1) * (rough + 1) { return false }
  if (across + 1) * (across + 1) + (down + 1) * (down + 1) <= rough * rough { return true }
  i128(x) * x + i128(y) * y <= i128(distance) * distance
}

// For saying how far off something is, and not for deciding whether she can get there.
pub fn Point.meters_to(self, other: Point) -> Int {
  (F64(other.x - @x).hypot(F64(other.y - @y)) / F64(meter)).round()
    .to_int_clamped(0, Int.max_value())
}

// The triangle inequality: two displacements in a row go no further than their lengths added up.
pub proof fn lengths_add(ax: Int, ay: Int, a: Int, bx: Int, by: Int, b: Int) {
  require is_within(ax, ay, a) and is_within(bx, by, b)
  claim is_within(ax + bx, ay + by, a + b)

  spec dot = ax * bx + ay * by
  spec cross = ax * by - ay * bx

  // This is Lagrange's identity, from which the dot product is at most `a * b`.
  prove dot * dot + cross * cross == (ax * ax + ay * ay) * (bx * bx + by * by)
  products_grow(ax * ax + ay * ay, a * a, bx * bx + by * by, b * b)
  roots_grow(dot, cross, a * b)
}

// If a displacement shrinks to `part / whole` of itself or less, so does its length.
pub proof fn lengths_scale(x: Int, y: Int, unit: Int, u: Int, v: Int, part: Int, whole: Int) {
  require whole >= 1 and part >= 0 and is_within(x, y, whole * unit)
  require u.abs() * whole <= x.abs() * part and v.abs() * whole <= y.abs() * part
  claim is_within(u, v, part * unit)

  squares_scale(u, whole, x, part)
  squares_scale(v, whole, y, part)
  products_grow(x * x + y * y, (whole * unit) * (whole * unit), part * part, part * part)
}

// A displacement is as long as its mirror image, and no shorter than either of its sides.
pub proof fn signs_cancel(x: Int, y: Int, length: Int) {
  claim is_within(x, y, length) == is_within(x.abs(), y.abs(), length)
  claim if is_within(x, y, length) { x.abs() <= length and y.abs() <= length }
}

// Whole centimeters give the right answer, unless it's within a centimeter or two of the edge.
proof fn roughly(x: Int, y: Int, length: Int, across: Int, down: Int, rough: Int) {
  require x >= 0 and y >= 0 and length >= 0
  require across == x / centimeter and down == y / centimeter and rough == length / centimeter
  claim if across * across + down * down >= (rough + 1) * (rough + 1) {
    not is_within(x, y, length)
  }

  claim if is_within(across + 1, down + 1, rough) { is_within(x, y, length) }
}

proof fn squares_scale(u: Int, whole: Int, x: Int, part: Int) {
  require whole >= 1 and part >= 0 and u.abs() * whole <= x.abs() * part
  claim (u * u) * (whole * whole) <= (x * x) * (part * part)

  products_grow(u.abs() * whole, x.abs() * part, u.abs() * whole, x.abs() * part)
}

proof fn products_grow(a: Int, larger_a: Int, b: Int, larger_b: Int) {
  require 0 <= a <= larger_a and 0 <= b <= larger_b
  claim a * b <= larger_a * larger_b
}

proof fn roots_grow(x: Int, y: Int, length: Int) {
  require is_within(x, y, length)
  claim x <= length
}

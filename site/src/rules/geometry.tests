// These are too close for whole centimeters to settle.
test "a circle's edge is exact to the nanometer, near or far" {
  unit = each(1, centimeter - 1, meter, 30 * kilometer + 7)
  corner = Point { x: -3 * unit, y: 4 * unit }
  expect Point {}.is_near(corner, 5 * unit)
  expect not Point {}.is_near(corner, 5 * unit - 1)
}

expect Point {}.is_near(Point {}, 0) and not Point {}.is_near(Point {}, -1)

import ./geometry { kilometer }
import ./sky { Thermal }

const start = Glider { at: Point {}, height: 900 }
const exact = Point { x: 10 * kilometer }

// The rounding of 400 steps could make up this nanometer, but she can't count on it.
const doubtful = Point { x: 10 * kilometer + 1 }

fn is_accepted(glider: Glider, goal: Point, thermals: List<Thermal>) -> Bool {
  leaves_no_doubt(Sky { wind: Wind {}, thermals }, glider, [goal])
}

fn thermal_at(at: Point, top: Int) -> Thermal { Thermal { at, top, dies: 5000 } }

test "a glide from take-off that hangs on a rounding is refused" {
  expect is_accepted(start, exact, [thermal_at(exact, 900)])
  expect not is_accepted(start, doubtful, [])
  expect not is_accepted(start, exact, [thermal_at(doubtful, 900)])
}

test "so is one from a thermal, unless its top is too low for that glide anyway" {
  low = Glider { ..start, height: 10 }
  expect not is_accepted(low, doubtful, [thermal_at(Point {}, 400)])
  expect not is_accepted(low, exact, [thermal_at(Point {}, 400), thermal_at(doubtful, 10)])
  expect is_accepted(low, doubtful, [thermal_at(Point {}, 399)])
}

expect not is_accepted(start, exact, [thermal_at(exact, 900), thermal_at(exact, 500)])

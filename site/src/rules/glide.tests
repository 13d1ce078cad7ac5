import ./geometry { kilometer }

const origin = Point {}
const east = Point { x: 10 * kilometer }

test "in still air, ten kilometers cost 400 meters of height" {
  expect Wind {}.ticks_between(cruising_speed, origin, east) == 400
  expect Wind {}.allows(cruising_speed, origin, east, 400)
  expect not Wind {}.allows(cruising_speed, origin, east, 399)
}

test "a tailwind helps, and a headwind or a crosswind costs height" {
  expect Wind { x: 1500 }.ticks_between(cruising_speed, origin, east) == 250
  expect Wind { x: -1500 }.ticks_between(cruising_speed, origin, east) == 1000

  // She crabs along the long side of a 3-4-5 triangle, and makes 20 meters in a tick.
  expect Wind { y: 1500 }.ticks_between(cruising_speed, origin, east) == 500
}

expect Wind { x: 700 }.ticks_between(cruising_speed, east, east) == 0
expect Wind { y: 1500 }.step_toward(origin, east) == Point { x: 20 * meter }
expect Wind { x: 900, y: -400 }.step_toward(east, east) == east

test "stepping toward a point arrives exactly, and on time" (wind: Wind, x: i16, y: i16) {
  goal = Point { x: Int(x) * (13 * centimeter + 1), y: Int(y) * (13 * centimeter - 1) }
  var at = origin
  for _ in 0..wind.ticks_between(cruising_speed, origin, goal) { at = wind.step_toward(at, goal) }
  expect at == goal
}

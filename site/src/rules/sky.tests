import ./geometry { kilometer }

const core = Point { x: 5 * kilometer }
const sky = Sky { wind: Wind { x: 500 }, thermals: [Thermal { at: core, top: 800, dies: 100 }] }

fn after_circling(at: Point, height: Int, tick: Int) -> Int {
  sky.fly(Glider { at, height, tick }, :circle).height
}

test "a thermal lifts her to its top, and holds her there" {
  expect after_circling(core, 500, 0) == 503
  expect after_circling(core, 799, 0) == 800
  expect after_circling(core, 800, 0) == 800
}

test "circling sinks above a thermal, beside it, and once it has died" {
  expect after_circling(core, 801, 0) == 800
  expect after_circling(Point {}, 500, 0) == 499
  expect after_circling(core, 500, 99) == 503
  expect after_circling(core, 500, 100) == 499
}

test "the airbrakes bring her down to the ground and no further" {
  expect sky.fly(Glider { at: core, height: 100 }, :descend).height == 94
  expect sky.fly(Glider { at: core, height: 4 }, :descend).height == 0
}

expect after_circling(core, 0, 0) == 0

test "her reach is a circle that the wind has carried along" {
  glider = Glider { at: Point {}, height: 1000 }
  expect sky.is_in_reach(glider, Point { x: 30 * kilometer })
  expect not sky.is_in_reach(glider, Point { x: 30 * kilometer + 1 })
  expect sky.is_in_reach(glider, Point { x: -20 * kilometer })
  expect not sky.is_in_reach(glider, Point { x: -20 * kilometer - 1 })
}

import ./glide { Wind }

fn thermal(east: Int, south: Int, dies: Int = 9000) -> Thermal {
  Thermal { at: Point { x: east * kilometer, y: south * kilometer }, top: 900, dies }
}

// The thermal at 15 km dies too soon, and the one at 60 km is too far from any other.
const calm = Sky {
  wind: Wind {},
  thermals: [
    thermal(0, 0),
    thermal(12, 9),
    thermal(15, 0, dies: 1000),
    thermal(27, 9),
    thermal(60, 0),
  ],
}

const flock = plan_flock(calm, thermal(0, 0), 100, 0)

test "a flock glides between the thermals that it can use, and climbs and lingers in each" {
  // Each hop is 15 km, which is 600 ticks of gliding and 200 of climbing.
  expect flock.stops == [
    Stop { thermal: thermal(0, 0), arrives: 0, leaves: 100 },
    Stop { thermal: thermal(12, 9), arrives: 700, leaves: 1010 },
    Stop { thermal: thermal(27, 9), arrives: 1610, leaves: 1920 },
  ]
}

test "a flock is where its timetable says" {
  expect flock.at(50) == thermal(0, 0).at
  expect flock.at(300) == thermal(4, 3).at
  expect flock.at(800) == thermal(12, 9).at
  expect not flock.has_gone(1919) and flock.has_gone(1920)
  expect flock.at(1960) == thermal(28, 9).at
}

test "a follower waits for them to leave, and until she's high enough" {
  start = thermal(0, 0)
  expect flock.lead(calm, Glider { at: start.at, height: 900, tick: 99 }) == start
  expect flock.lead(calm, Glider { at: start.at, height: 679, tick: 100 }) == start
  expect flock.lead(calm, Glider { at: start.at, height: 680, tick: 100 }) == thermal(12, 9)
}

test "there's no following them from too low, or once their thermals have died" {
  expect flock.lead(calm, Glider { at: thermal(0, 20).at, height: 300, tick: 500 }) is none
  expect flock.lead(calm, Glider { at: thermal(27, 9).at, height: 900, tick: 9000 }) is none
}

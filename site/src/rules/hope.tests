import random
import ./geometry { kilometer }
import ./glide { Wind, cruising_speed }

fn east(kilometers: Int) -> Point { Point { x: kilometers * kilometer } }

fn is_lost(thermals: [Thermal], goal: Point, height: Int) -> Bool {
  sky = Sky { wind: Wind {}, thermals: copy thermals }
  Lifelines(sky, goal).is_lost(sky, Glider { at: east(0), height })
}

// In still air a kilometer costs 40 meters, and takes 40 ticks.
test "with no thermals, a place is lost as soon as she can't glide to it" {
  expect not is_lost([], east(10), 400)
  expect is_lost([], east(10), 399)
}

test "a thermal keeps a place alive only if she gets to it in the air" {
  thermal = Thermal { at: east(5), top: 900, dies: 5000 }
  expect not is_lost([thermal], east(20), 201)
  expect is_lost([thermal], east(20), 200)
}

test "a thermal has to be tall enough, and last for the whole climb" {
  // She arrives at tick 200 with 30 meters, and the 600 that she needs take 190 ticks more.
  expect not is_lost([Thermal { at: east(5), top: 600, dies: 390 }], east(20), 230)
  expect is_lost([Thermal { at: east(5), top: 599, dies: 390 }], east(20), 230)
  expect is_lost([Thermal { at: east(5), top: 600, dies: 389 }], east(20), 230)
}

test "a chain of thermals counts, in any order, even if it starts behind her" {
  behind = Thermal { at: east(-2), top: 700, dies: 5000 }
  ahead = Thermal { at: east(15), top: 700, dies: 5000 }
  expect not is_lost([ahead, behind], east(30), 100)
  expect not is_lost([behind, ahead], east(30), 100)
  expect is_lost([ahead], east(30), 100)
  expect is_lost([behind, Thermal { ..ahead, dies: 900 }], east(30), 100)
}

// A slow model, which really flies every order of the thermals.
fn can_be_flown(sky: Sky, glider: Glider, goal: Point, unused: [Thermal]) -> Bool {
  if sky.is_in_reach(glider, goal) { return true }
  for thermal in unused {
    var next = glider
    while next.is_flying() and next.at != thermal.at { next = sky.fly(next, :toward(thermal.at)) }
    while sky.fly(next, :circle).height > next.height { next = sky.fly(next, :circle) }
    rest = unused.filter(other => other != thermal)
    if next.is_flying() and can_be_flown(sky, next, goal, rest) { return true }
  }

  false
}

fn somewhere(edit rng: random.Rng) -> Point {
  Point { x: rng.between(0, 30 * kilometer), y: rng.between(0, 15 * kilometer) }
}

// It's proved that nothing is given up too soon, or late. This holds both against really flying,
// which would show a slip in what those claims say.
test "a place is lost just when no order of thermals can be flown to it" {
  var rng = random.new(each(0..400))
  wind = Wind { x: rng.between(-1000, 1000), y: rng.between(-1000, 1000) }
  thermals = List.filled_by(4, _ => {
    Thermal { at: somewhere(edit rng), top: rng.between(200, 700), dies: rng.between(100, 1500) }
  })

  sky = Sky { wind, thermals }
  glider = Glider { at: somewhere(edit rng), height: rng.between(1, 500) }
  goal = somewhere(edit rng)
  expect Lifelines(sky, goal).is_lost(sky, glider) != can_be_flown(sky, glider, goal, sky.thermals)
}

test "a climb that's cut short by the thermal's top still takes its whole tick" {
  // From 98 m, 101 ticks would climb to 401 m, but the top is at 400. So she gets to the second
  // thermal at tick 500 with 1 m, and can climb to 301 m there, but not to 302.
  first = Thermal { at: east(0), top: 400, dies: 5000 }
  second = Thermal { at: Point { x: 399 * cruising_speed }, top: 900, dies: 600 }
  expect not is_lost([first, second], Point { x: (399 + 301) * cruising_speed }, 98)
  expect is_lost([first, second], Point { x: (399 + 302) * cruising_speed }, 98)
}

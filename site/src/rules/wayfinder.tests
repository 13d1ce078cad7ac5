import random
import ../story/figures { clock }
import ./day { Day }
import ./flight { Flight }
import ./geometry { kilometer }
import ./glide { Wind }

fn way_to(sky: Sky, known: [Thermal], glider: Glider, village: Village) -> Way? {
  Survey(sky, copy known, glider).way_to(village)
}

fn summary(flight: Flight, village: Village) -> Text {
  way = way_to(flight.day.sky, flight.known_thermals(), flight.glider(), village) else return "none"
  "{way.climbs_left(flight.glider().tick)}, {clock(way.lands())}"
}

test "on day 1 at take-off, the thermals on her map lead everywhere but Reedwater" {
  var flight = Flight(Day(1))
  expect summary(flight, :damson) == "2, 2:52 pm"
  expect summary(flight, :saint_orrin) == "2, 3:21 pm"
  expect summary(flight, :ochre) == "9, 6:46 pm"
  expect summary(flight, :farthing_light) == "7, 4:58 pm"
  expect Village.all.filter(it => summary(flight, it) == "none") == [Village.reedwater]

  expect flight.call(:benedek)
  expect summary(flight, :reedwater).ends_with("3:34 pm")
  expect summary(flight, :ochre) == "4, 4:03 pm"
  expect summary(flight, :farthing_light) == "5, 4:50 pm"
}

// In still air each meter of height takes her 25 m. This is so many of them west of Damson.
fn short_by(meters: Int) -> Point {
  Point { ..Village.damson.at(), x: Village.damson.at().x - meters * cruising_speed }
}

// The height and the tick at which each leg of the way to Damson ends.
fn leg_ends(thermals: List<Thermal>, glider: Glider) -> List<(Int, Int)> {
  way = way_to(Sky { wind: Wind {}, thermals }, thermals, glider, :damson) else return []
  way.legs.map(leg => (leg.end.height, leg.end.tick))
}

test "she takes a thermal's last two meters only if the next glide needs them" {
  first = Thermal { at: short_by(700), top: 400, dies: 5000 }
  start = Glider { at: first.at, height: 98 }
  near = Thermal { at: short_by(303), top: 900, dies: 5000 }
  expect leg_ends([first, near], start) == [(398, 100), (1, 497), (304, 598), (0, 902)]

  far = Thermal { ..near, at: short_by(301) }
  expect leg_ends([first, far], start) == [(400, 101), (1, 500), (301, 600), (0, 901)]
  expect leg_ends([first, Thermal { ..far, dies: 599 }], start) == []
  expect leg_ends([first, Thermal { ..far, at: short_by(300) }], start) == []
}

test "she leaves a thermal as it dies, and passes by one that she'd come to above its top" {
  dying = Thermal { at: short_by(900), top: 1000, dies: 200 }
  low = Thermal { at: short_by(800), top: 350, dies: 5000 }
  last = Thermal { at: short_by(600), top: 700, dies: 5000 }
  expect leg_ends([last, low, dying], Glider { at: short_by(1000), height: 300 })
    == [(200, 100), (500, 200), (200, 500), (602, 634), (0, 1236)]
}

test "a pilot who's down has no way anywhere, even from under a thermal" {
  thermal = Thermal { at: short_by(100), top: 900, dies: 5000 }
  expect leg_ends([thermal], Glider { at: thermal.at, height: 0 }) == []
}

// A slow model, which really flies every order of the thermals. She leaves each one after its last
// whole tick of climbing, or at its very top. This is the soonest that she can be down.
fn soonest(sky: Sky, glider: Glider, goal: Point, unused: [Thermal]) -> Int? {
  var now = glider
  if sky.is_in_reach(now, goal) {
    while now.is_flying() {
      now = sky.fly(now, if now.at == goal { :descend } else { :toward(goal) })
    }

    return now.tick
  }

  var landings = List<Int?>()
  for thermal in unused {
    rest = unused.filter(other => other != thermal)
    now = glider
    while now.is_flying() and now.at != thermal.at { now = sky.fly(now, :toward(thermal.at)) }
    for gain in [3, 1] {
      while not sky.is_in_reach(now, goal) and sky.fly(now, :circle).height >= now.height + gain {
        now = sky.fly(now, :circle)
      }

      if now.is_flying() { landings.push(soonest(sky, now, goal, rest)) }
    }
  }

  landings.filter_map(it => it).min()
}

// Flies a way, and expects each leg to end as its timetable says, and each climb to go on until
// she's within 2 m of the top, the thermal dies or the village is in reach.
fn expect_flown(sky: Sky, known: [Thermal], start: Glider, way: Way) {
  var glider = start
  for leg in way.legs {
    while glider.tick < leg.end.tick {
      expect glider.is_flying() and way.leg_at(glider.tick) == leg
      if leg.thermal is not none { expect not sky.is_in_reach(glider, way.village.at()) }
      glider = sky.fly(glider, leg.move())
    }

    expect glider == leg.end
    thermal = leg.thermal else continue
    expect known.has(thermal) and glider.at == thermal.at
    expect glider.height >= thermal.top - 2
      or glider.tick == thermal.dies
      or sky.is_in_reach(glider, way.village.at())
  }

  expect glider == Glider { at: way.village.at(), height: 0, tick: way.lands() }
}

fn west_of_damson(edit rng: random.Rng) -> Point {
  Point { x: rng.between(22 * kilometer, 50 * kilometer), y: rng.between(30, 42) * kilometer }
}

test "a way is found just when one can be flown, and lands within ten seconds of the soonest" {
  set_time_limit(120s)
  var rng = random.new(each(0..1500))
  wind = Wind { x: rng.between(-500, 1000), y: rng.between(-1000, 1000) }
  thermals = List.filled_by(5, _ => {
    Thermal {
      at: west_of_damson(edit rng),
      top: rng.between(200, 700),
      dies: rng.between(100, 2000),
    }
  })

  (sky, known) = (Sky { wind, thermals }, thermals[1..])
  at = if rng.chance(0.3) { thermals[rng.below(5)].at } else { west_of_damson(edit rng) }
  glider = Glider { at, height: rng.between(1, 500) }
  if sky.is_in_reach(glider, Village.damson.at()) { return }

  best = soonest(sky, glider, Village.damson.at(), known)
  way = way_to(sky, known, glider, :damson)
  expect (way is none) == (best is none)
  if (way, best) is (some(found), some(tick)) {
    expect tick <= found.lands() <= tick + 5
    expect_flown(sky, known, glider, found)
  }
}

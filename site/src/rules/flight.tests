import math { pi }
import random
import ../helpers/flights { fly, fly_out, following_until }
import ../story/figures { clock }
import ./atlas { home, point_at }
import ./foresight { arrival_tick }
import ./geometry { kilometer }
import ./journey { Prospect }
import ./navigator { can_land_in, find_route }
import ./ticks { tick_at }

test "following the storks takes her across the country" {
  // Day 5470 once left her at the storks' last thermal with no village in reach.
  var flight = Flight(Day(each(1, 2, 3, 4, 5, 6, 7, 8, 5470)))
  fly(edit flight, flight.day.flocks[0].last_stop().leaves)
  expect flight.glider().at.x >= 108 * kilometer and flight.glider().height >= 700
  expect Village.all.any(village => flight.journey.prospect(village) == :in_reach)
}

test "she lands in any village that's in reach, when the forecast said" {
  var flight = following_until(each(1..=3), each(0, 1200, 2500, 4000, 5500))
  for village in Village.all.filter(it => flight.journey.prospect(it) == :in_reach) {
    var attempt = copy flight
    attempt.land_at(village)
    fly_out(edit attempt)
    expect attempt.journey.settled_in() == village
    expect attempt.glider().tick == arrival_tick(flight, village)
  }
}

test "pressing on goes straight to the edge of the map, and she circles down there" {
  var flight = Flight(Day(1))
  flight.press_on(-pi / 2.0)
  expect flight.destination() == point_at(11, 0)
  flight.press_on(pi * 0.75)
  expect flight.destination() == point_at(0, 48)

  // The western edge is upwind, so she needs the whole of the first thermal to get there.
  flight.circle_at(point_at(16, 39))
  fly(edit flight, 600)
  flight.press_on(pi)
  expect flight.day.sky.is_in_reach(flight.glider(), flight.destination())
  fly_out(edit flight)
  expect flight.glider().at.x == 0
}

test "circling finds a thermal that's close by, and otherwise only sinks" {
  var flight = Flight(Day(1))
  flight.circle()
  fly(edit flight, 10)
  expect flight.glider() == Glider { at: point_at(11, 37), height: 590, tick: 10 }

  flight.follow_storks()
  fly(edit flight, 120)
  flight.circle()
  expect flight.course == :circle(point_at(16, 39))
  fly(edit flight, 400)
  expect flight.glider().height == 1050
}

test "a thermal with no cloud is known once the storks make for it, or Benedek has been called" {
  var flight = Flight(Day(1))
  known = flight.known_thermals()
  hidden = flight.day.flocks[0].stops.first_where(stop => not known.has(stop.thermal))
    else panic("none is hidden")

  var advised = copy flight
  expect advised.call(:benedek)
  expect advised.known_thermals() == flight.day.sky.thermals

  fly(edit flight, hidden.arrives - 200)
  expect flight.known_thermals().has(hidden.thermal)
}

test "a thermal that she has felt stays on her map until it dies" {
  var flight = following_until(20, tick_at(14, 27))
  before = flight.known_thermals()
  fly(edit flight, 30)
  felt = felt_thermal(flight.day.sky, flight.glider()) else panic("she feels nothing")
  expect felt.top == 850 and not before.has(felt) and not flight.day.clouds.has(felt.at)
  expect not flight.day.flocks.any(flock => flock.stops.any(stop => stop.thermal == felt))

  while flight.glider().tick < felt.dies {
    expect flight.known_thermals().has(felt)
    flight.tick()
  }

  expect not flight.known_thermals().has(felt)
}

type Whim = follow | circle | turn(u8) | thermal(u8) | land(Village) | wait(u8)

test "however she flies, nothing mourned comes back and each other village is mourned once" (
  whims: [Whim; 12],
) {
  var flight = Flight(whimsical_day)
  for whim in whims {
    match whim {
      :follow => flight.follow_storks()
      :circle => flight.circle()
      :turn(angle) => flight.press_on(F64(angle))
      :thermal(n) => flight.circle_at(flight.day.sky.thermals[n % 8].at)
      :land(village) => flight.land_at(village)
      :wait(ticks) => fly(edit flight, ticks)
    }

    fly(edit flight, 40)
    glider = flight.glider()
    expect not flight.journey.losses.any(
      loss => flight.day.sky.is_in_reach(glider, loss.village.at())
    )
  }

  flight.land_at(home)
  fly_out(edit flight)
  for village in Village.all {
    times = flight.journey.losses.count(loss => loss.village == village)
    expect times == if flight.journey.settled_in() == village { 0 } else { 1 }
  }
}

const whimsical_day = Day(3)

// Rounding once kept Saint Orrin open until 4:07 pm, for a 901 m glide from a 900 m thermal.
test "on day 220, Saint Orrin is mourned at the very tick when the last route there closes" {
  var flight = following_until(220, 2857)
  expect flight.journey.prospect(:saint_orrin) == :too_low and can_land_in(flight, :saint_orrin)
  flight.tick()
  expect flight.journey.prospect(:saint_orrin) == :lost
  expect find_route(flight.day.sky, flight.glider(), Village.saint_orrin.at()) is none
}

// She follows the storks until `parting`, and then makes for a thermal or turns every so often.
fn wander(edit flight: Flight, edit rng: random.Rng, parting: Int) {
  glider = flight.glider()
  if glider.tick >= parting and (glider.tick - parting) % 500 == 0 {
    near = flight.known_thermals().filter(it => flight.day.sky.is_in_reach(glider, it.at))
    if near.is_empty() or rng.chance(0.2) {
      flight.press_on(rng.float() * 2.0 * pi)
    } else {
      flight.circle_at(near[rng.below(near.size)].at)
    }
  }

  flight.tick()
}

test "on real days, she could still have landed in each village one tick before it was mourned" {
  set_time_limit(120s)
  var rng = random.new(each(1..=16))
  start = Flight(Day(1 + rng.below(9999)))
  parting = rng.below(7000)

  // The same flight is flown twice, so that the second can stop just short of each loss.
  var first = copy start, first_rng = copy rng
  while first.glider().is_flying() { wander(edit first, edit first_rng, parting) }
  expect first.journey.losses.size >= 11

  var second = copy start
  for loss in first.journey.losses {
    while second.glider().tick < loss.tick - 1 { wander(edit second, edit rng, parting) }
    expect can_land_in(second, loss.village)
  }
}

fn way_flown(flight: Flight) -> Way {
  :fly(way) = flight.course else panic("she isn't on a way")
  way
}

fn expect_down(edit flight: Flight, village: Village, time: Str) {
  fly_out(edit flight)
  expect flight.journey.settled_in() == village and clock(flight.glider().tick) == time
}

test "on her way to Damson, she leaves one thermal at its top and the next as it comes into reach" {
  var flight = Flight(Day(1)), left_at = List<Int>()
  flight.land_at(:damson)
  while flight.journey.prospect(:damson) != :in_reach {
    was_climbing = flight.next_move() == :circle
    flight.tick()
    if was_climbing and flight.next_move() != :circle { left_at.push(flight.glider().height) }
  }

  expect left_at == [1050, 393] and flight.glider().height == 393
  expect_down(edit flight, :damson, "2:52 pm")
}

test "she keeps to her way though a quicker one comes to light, until it's chosen again" {
  var flight = Flight(Day(1))
  flight.land_at(:farthing_light)
  expect flight.call(:benedek)
  var again = copy flight
  again.land_at(:farthing_light)
  expect way_flown(flight).climbs_left(0) == 7 and way_flown(again).climbs_left(0) == 5
  expect_down(edit flight, :farthing_light, "4:58 pm")
  expect_down(edit again, :farthing_light, "4:50 pm")
}

test "choosing a village again and again never makes her later, or cuts a climb short" {
  var flight = Flight(Day(each(1..=6)))
  expect flight.call(:benedek)
  flight.land_at(:vesper)
  promised = way_flown(flight).lands()
  while flight.journey.prospect(:vesper) != :in_reach {
    (lands, move) = (way_flown(flight).lands(), flight.next_move())
    flight.land_at(:vesper)
    expect way_flown(flight).lands() <= lands
    if move == :circle { expect flight.next_move() == :circle }
    fly(edit flight, 37)
  }

  fly_out(edit flight)
  expect flight.journey.settled_in() == :vesper and promised - 5 <= flight.glider().tick <= promised
}

test "any other steering leaves the way at once" {
  var flight = Flight(Day(1))
  flight.land_at(:damson)
  match each(0..6) {
    0 => flight.circle()
    1 => flight.circle_at(point_at(16, 39))
    2 => flight.follow_storks()
    3 => flight.press_on(0.0)
    4 => flight.land_at(home)
    else => flight.land_at(:reedwater)
  }

  expect flight.course is not :fly(_)
}

// slow/every-day.sh asks this of every day that the page can show.
fn ways_missed(number: Int) -> List<Village> {
  var flight = Flight(Day(number))
  _ = flight.call(:benedek)
  Village.all.filter(village => {
    var attempt = copy flight
    attempt.land_at(village)
    lands = attempt.course.way_to(village)?.lands() else arrival_tick(attempt, village)
    fly_out(edit attempt)
    attempt.journey.settled_in() != village or attempt.glider().tick != lands
  })
}

test "after a call to Old Benedek at take-off, choosing any village lands her there on time" {
  expect ways_missed(each(1, 2, 3, 20, 77, 220, 746, 1127)) == []
}

test "after a call to Old Benedek, a village is in reach or has a way for just as long as it's open" {
  set_time_limit(120s)
  var rng = random.new(each(1..=12))
  var flight = Flight(Day(1 + rng.below(9999)))
  parting = rng.below(7000)
  expect flight.call(:benedek)
  while flight.glider().is_flying() {
    survey = flight.survey()
    for village in Village.all {
      prospect = flight.journey.prospect(village)
      if prospect != :in_reach {
        expect (survey.way_to(village) is none) == (prospect == :lost)
      }
    }

    wander(edit flight, edit rng, parting)
  }
}

test "one tick toward a village counts, whether it's in reach, has a way, has none or is gone" {
  (minute, village, prospect, has_way) = each(
    (0, home, Prospect.in_reach, false),
    (0, Village.damson, Prospect.too_low, true),
    (0, Village.reedwater, Prospect.too_low, false),
    (40, home, Prospect.lost, false),
  )
  var flight = following_until(1, tick_at(14, minute))
  flight.land_at(village)
  expect flight.journey.prospect(village) == prospect and (flight.course is :fly(_)) == has_way
  expect flight.journey.meant_instead() is none

  flight.tick()
  flight.circle()
  fly_out(edit flight)
  expect flight.journey.meant_instead() == village
}

test "a choice that's undone before she flies on, or is made on the ground, doesn't count" {
  var flight = Flight(Day(1))
  flight.land_at(:damson)
  flight.circle()
  fly_out(edit flight)
  flight.land_at(:weir)
  flight.tick()
  expect flight.journey.meant == []
}

test "she meant to land at the last village that she made for, but for the one that she's in" {
  var flight = Flight(Day(1))
  for village in [Village.weir, :damson, :weir, home, :ochre, home] {
    flight.land_at(village)
    fly(edit flight, 2)
  }

  fly_out(edit flight)
  expect flight.journey.meant == [Village.weir, :damson, :weir, home, :ochre, home]
  expect flight.journey.settled_in() == home and flight.journey.meant_instead() == Village.ochre
}

import random
import ../helpers/flights { fly, following_until }
import ../story/figures { clock }
import ./charting { felt_thermal }
import ./day { Day }
import ./navigator { find_route }
import ./sky { Sky }
import ./ticks { tick_at }

fn without_a_way(flight: Flight) -> List<Village> {
  outlook_of(flight).filter(it => it.prospect == :too_low and it.way is none).map(it => it.village)
}

test "on day 77, the storks show her a thermal that opens a way to eight more villages" {
  expect without_a_way(following_until(77, tick_at(14, 0))).size == 8
  later = following_until(77, tick_at(14, 40))
  expect without_a_way(later) == [] and later.journey.losses.is_empty()
}

test "on day 20, the way home hangs on a thermal that she felt twelve minutes before" {
  flight = following_until(20, tick_at(14, 40))
  home = outlook_of(flight)[Int(Village.alder_end)]
  expect flight.glider().height == 490 and clock(home.arrival) == "3:45 pm"

  (sky, glider) = (flight.day.sky, flight.glider())
  felt = felt_thermal(sky, following_until(20, tick_at(14, 28)).glider())
  others = flight.known_thermals().filter(it => it != felt)
  expect Survey(sky, others, glider).way_to(:alder_end) is none
}

test "whenever she chooses a village that shows a way, she's down there at the tick that's shown" {
  flight = following_until(each(1, 20, 77, 4424), tick_at(each(14, 15, 16), each(0, 25, 40)))
  for standing in outlook_of(flight) {
    if standing.way is none {
      expect standing.arrival == arrival_tick(flight, standing.village)
      continue
    }

    var attempt = copy flight
    attempt.land_at(standing.village)
    while attempt.glider().is_flying() {
      (tick, way) = (attempt.glider().tick, attempt.course.way_to(standing.village))
      if tick % 100 == 0 {
        expect outlook_of(attempt)[Int(standing.village)].arrival == standing.arrival
        for thermal in (way?.legs_left(tick) else []).filter_map(leg => leg.thermal) {
          expect attempt.known_thermals().has(thermal)
        }

        _ = attempt.call(:benedek)
      }

      attempt.tick()
    }

    expect attempt.journey.settled_in() == standing.village
    expect attempt.glider().tick == standing.arrival
  }
}

expect warning_ticks == tick_at(14, 10)

fn slipping(flight: Flight) -> List<Village> {
  outlook_of(flight).filter(it => it.is_slipping).map(it => it.village)
}

test "on day 1, home is slipping away for the ten minutes before it's mourned" {
  expect slipping(following_until(1, tick_at(14, 27))) == []
  expect slipping(following_until(1, tick_at(14, 30))) == [Village.alder_end]
  expect following_until(1, tick_at(14, 38)).journey.losses.map(it => clock(it.tick)) == ["2:37 pm"]
}

test "if she'd be down in ten minutes, all is slipping away but the village that she'd be in" {
  var flight = Flight(Day(1))
  flight.land_at(:alder_end)
  expect slipping(flight) == Village.all.filter(it => it != :alder_end and it != :reedwater)
}

// A slow model of "in reach or has a way", by the tests' own pilot and the thermals on the map.
fn within_hope(flight: Flight) -> List<Village> {
  sky = Sky { ..flight.day.sky, thermals: flight.known_thermals() }
  Village.all.filter(it => find_route(sky, flight.glider(), it.at()) is not none)
}

// Follows the storks for a while, and then makes any one of the pilot's choices.
fn after_a_whim(seed: Int) -> Flight {
  var rng = random.new(seed), flight = Flight(Day(1 + rng.below(9999)))
  if rng.chance(0.3) { _ = flight.call(:benedek) }
  fly(edit flight, rng.below(6000))
  match rng.below(5) {
    0 => flight.land_at(Village.all[rng.below(Village.all.size)])
    1 => flight.press_on(rng.float() * 6.28)
    2 => flight.circle()
    3 => if flight.next_thermal() is some(thermal) { flight.circle_at(thermal.at) }
    else => {}
  }

  flight
}

test "a village is slipping away just when ten more minutes would really leave it with no way" {
  set_time_limit(120s)
  var flight = after_a_whim(each(1..=60))
  var ahead = copy flight
  fly(edit ahead, 300)
  while flight.glider().is_flying() {
    (now, then) = (within_hope(flight), within_hope(ahead))
    shown = outlook_of(flight).filter(it => it.prospect == :in_reach or it.way is not none)
    expect shown.map(it => it.village) == now
    expect slipping(flight) == now.filter(it => not then.has(it))
    fly(edit flight, 47)
    fly(edit ahead, 47)
  }
}

test "at every tick of the ten minutes before it's mourned, a village has a warning or no way" {
  set_time_limit(120s)
  var flight = after_a_whim(each(1..=12))
  var ahead = copy flight
  fly(edit ahead, 300)
  while flight.glider().is_flying() {
    doomed = ahead.journey.losses[flight.journey.losses.size..].map(it => it.village)
    if not doomed.is_empty() {
      for it in outlook_of(flight).filter(it => doomed.has(it.village)) {
        expect it.is_slipping or (it.prospect == :too_low and it.way is none)
      }
    }

    if flight.glider().tick % 700 == 0 { _ = flight.call(:benedek) }
    flight.tick()
    ahead.tick()
  }
}

// The claims on these two cover only calls that return, so this shows that they do.
test "the flights that the proofs use come to an end" {
  flight = following_until(1, tick_at(14, 30))
  calls = Map.of([Caller.mother, :benedek], caller => (950 + 100 * Int(caller), caller))
  expect Village.all.all(
    it => lands_as_shown(flight, it, calls) and warns_in_time(flight, it, calls)
  )
}

test "a call during the final glide doesn't disturb a landing" {
  flight = Flight(Day(1))
  calls = Map.of([Caller.mother, :benedek], caller => (50 + 100 * Int(caller), caller))
  expect settles_as_promised(flight, :alder_end, calls)
  expect not settles_as_promised(flight, :damson, calls)
}

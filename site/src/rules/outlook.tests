import ./day { Day, clock, tick_at }
import ./wayfinder { find_footholds }

fn following_until(day: Int, hour: Int, minute: Int) -> Flight {
  var flight = Flight(Day(day))
  for _ in 0..tick_at(hour, minute) { flight.tick() }
  flight
}

fn without_a_way(flight: Flight) -> List<Village> {
  outlook_of(flight).filter(it => it.prospect == :too_low and it.way is none).map(it => it.village)
}

test "on day 77, the storks show her a thermal that opens a way to eight more villages" {
  expect without_a_way(following_until(77, 14, 0)).size == 8
  later = following_until(77, 14, 40)
  expect without_a_way(later) == [] and later.journey.losses.is_empty()
}

test "on day 20, the way home hangs on a thermal that she felt twelve minutes before" {
  flight = following_until(20, 14, 40)
  home = outlook_of(flight)[Int(Village.alder_end)]
  expect flight.glider().height == 490 and clock(home.arrival) == "3:45 pm"

  (sky, glider) = (flight.day.sky, flight.glider())
  felt = following_until(20, 14, 28).felt_thermal()
  others = flight.known_thermals().filter(it => it != felt)
  expect way_from(sky, find_footholds(sky, others, glider), :alder_end) is none
}

test "whenever she chooses a village that shows a way, she's down there at the tick that's shown" {
  flight = following_until(each(1, 20, 77, 4424), each(14, 15, 16), each(0, 25, 40))
  for standing in outlook_of(flight) {
    if standing.way is none {
      expect standing.arrival == flight.arrival_tick(standing.village)
      continue
    }

    var attempt = copy flight
    attempt.land_at(standing.village)
    while attempt.glider().is_flying() {
      (tick, way) = (attempt.glider().tick, attempt.course.way_to(standing.village))
      if tick % 100 == 0 {
        expect outlook_of(attempt)[Int(standing.village)].arrival == standing.arrival
        for thermal in (way?.legs_left(tick) else []).filter_map(leg => leg.thermal) {
          expect attempt.known_thermals().has(thermal)
        }

        _ = attempt.call(:benedek)
      }

      attempt.tick()
    }

    expect attempt.journey.settled_in() == standing.village
    expect attempt.glider().tick == standing.arrival
  }
}

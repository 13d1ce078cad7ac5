// How she stands with each village, which is what the notebook and the map show.
import ./atlas { Caller, Village }
import ./flight { Flight }
import ./foresight { arrival_tick, foresee, path_ahead }
import ./journey { Prospect, way_means_open }
import ./sky { only_here_is_in_reach, reaches }
import ./timetable { Way, lands_on_time }
import ./wayfinder { Survey }

// Ten minutes by the clock.
const warning_ticks = 300

pub data Standing {
  key village: Village,
  prospect: Prospect,
  // The way that she's flying there, or else the quickest if she's too low to glide in.
  way: Way?,
  // When she'd be down there. It's only an estimate if she's too low and has no way.
  arrival: Int,
  // It's in reach or has a way, and would have neither in ten minutes if nothing were touched.
  is_slipping: Bool,
}

// One standing for each village, in their order.
pub fn outlook_of(flight: Flight) -> List<Standing> {
  claim result.size == Village.all.size
  claim every village: Village {
    result[Int(village)]
      == standing_of(flight, flight.survey(), foresee(flight, warning_ticks), village)
  }

  // A way never uses a thermal that isn't on her map.
  claim every standing in result {
    if standing.way is some(way) {
      every leg in way.legs {
        if flight.journey.glider.tick < leg.end.tick and leg.thermal is some(thermal) {
          flight.known_thermals().has(thermal)
        }
      }
    }
  }

  (now, later) = (flight.survey(), foresee(flight, warning_ticks))
  Village.all.map(village => standing_of(flight, now, later, village))
}

fn standing_of(flight: Flight, now: Survey, later: Survey, village: Village) -> Standing {
  (sky, prospect) = (flight.day.sky, flight.journey.prospect(village))

  // Her own way holds until she's down there.
  if flight.course.way_to(village) is some(way) {
    return Standing { village, prospect, way, arrival: way.lands(), is_slipping: false }
  }

  way = if prospect == :too_low { now.way_to(village) } else { none }
  is_slipping = (prospect == :in_reach or way is not none)
    and not sky.is_in_reach(later.start, village.at())
    and later.way_to(village) is none
  arrival = way?.lands() else arrival_tick(flight, village)
  Standing { village, prospect, way, arrival, is_slipping }
}

// The page calls none of the three that follow. Each flies a whole promise, for the prover. `calls`
// says whom she tries on the radio at which tick.

// The promise of reach: if she chooses a village that's shown in reach, and then does nothing but
// talk on the radio, she's down in it within a tick for each meter of her height.
pub fn settles_as_promised(start: Flight, village: Village, calls: Map<Int, Caller>) -> Bool {
  claim if start.journey.prospect(village) == :in_reach { result }

  spec is_in_reach = reaches(start.journey.sky, start.journey.glider, village.at())
  var flight = copy start
  flight.land_at(village)
  for left in reverse 0..start.glider().height {
    // Neither a call nor a tick changes her course.
    invariant if is_in_reach {
      flight.course == :land(village)
        and reaches(flight.journey.sky, flight.journey.glider, village.at())
        and flight.journey.glider.height <= left
    }

    if calls.get(flight.glider().tick) is some(caller) { _ = flight.call(caller) }
    flight.tick()
  }

  proof only_here_is_in_reach(flight.journey.sky, flight.journey.glider, village.at())
  flight.journey.settled_in() == village
}

// The promise of a way: if she chooses a village that shows one, and then does nothing but talk on
// the radio, she's down in it at the tick that's shown. If she was on that way already, a quicker
// one may land her sooner.
pub fn lands_as_shown(start: Flight, village: Village, calls: Map<Int, Caller>) -> Bool {
  claim result

  shown = outlook_of(start)[Int(village)]
  if shown.prospect == :in_reach or shown.way is none { return true }

  var flight = copy start
  flight.land_at(village)
  :fly(way) = copy flight.course else return false
  while flight.glider().is_flying() {
    // Neither a call nor a tick takes her off the way.
    invariant flight.course == :fly(way)

    if calls.get(flight.glider().tick) is some(caller) { _ = flight.call(caller) }
    flight.tick()
  }

  proof lands_on_time(flight.day.sky, flight.journey.glider, way)
  (down, was_on_it) = (flight.glider().tick, start.course.way_to(village) is not none)
  flight.journey.settled_in() == village
    and (down == shown.arrival or (was_on_it and down < shown.arrival))
}

// The promise of the warning: a village that's mourned within ten minutes, with no steering
// meanwhile, is slipping away now or has no way.
pub fn warns_in_time(start: Flight, village: Village, calls: Map<Int, Caller>) -> Bool {
  claim result

  shown = outlook_of(start)[Int(village)]
  (path, later) = (path_ahead(start, warning_ticks), foresee(start, warning_ticks))
  var flight = copy start

  // That's ten minutes of two-second ticks, whatever `warning_ticks` says.
  for done in 0..300 {
    invariant flight.journey.glider == path[done]

    if calls.get(flight.glider().tick) is some(caller) { _ = flight.call(caller) }
    flight.tick()
  }

  // She's now just where `later` has her, so a way from there shows that it isn't mourned.
  (hers, found) = (flight.course.way_to(village), later.way_to(village))
  proof if hers is some(way) { way_means_open(flight.journey, way) }
  proof if found is some(way) { way_means_open(flight.journey, way) }
  flight.journey.prospect(village) != :lost
    or shown.is_slipping
    or (shown.prospect != :in_reach and shown.way is none)
}

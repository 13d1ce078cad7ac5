// How she stands with each village, which is what the notebook and the map show.
import ./atlas { Village }
import ./flight { Flight }
import ./journey { Prospect }
import ./sky { Glider }
import ./timetable { Way }
import ./wayfinder { Foothold, find_footholds, way_from }

// Ten minutes by the clock.
const warning_ticks = 300

pub data Standing {
  key village: Village,
  prospect: Prospect,
  // The way that she's flying there, or else the quickest if she's too low to glide in.
  way: Way?,
  // When she'd be down there. It's only an estimate if she's too low and has no way.
  arrival: Int,
  // It's in reach or has a way, and would have neither in ten minutes if nothing were touched.
  is_slipping: Bool,
}

// Where she'd be in ten minutes, and the thermals that she could get to from there.
data Later { glider: Glider, footholds: List<Foothold> }

// One standing for each village, in their order.
pub fn outlook_of(flight: Flight) -> List<Standing> {
  footholds = flight.footholds()
  (glider, known) = flight.foresee(warning_ticks)
  later = Later { glider, footholds: find_footholds(flight.day.sky, known, glider) }
  Village.all.map(village => standing_of(flight, footholds, later, village))
}

fn standing_of(flight: Flight, footholds: [Foothold], later: Later, village: Village) -> Standing {
  (sky, prospect) = (flight.day.sky, flight.journey.prospect(village))
  if flight.course.way_to(village) is some(way) {
    return Standing { village, prospect, way, arrival: way.lands(), is_slipping: false }
  }

  way = if prospect == :too_low { way_from(sky, footholds, village) } else { none }
  is_slipping = (prospect == :in_reach or way is not none)
    and not sky.is_in_reach(later.glider, village.at())
    and way_from(sky, later.footholds, village) is none
  arrival = way?.lands() else flight.arrival_tick(village)
  Standing { village, prospect, way, arrival, is_slipping }
}

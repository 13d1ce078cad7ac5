// How she stands with each village, which is what the notebook and the map show.
import ./atlas { Village }
import ./flight { Flight }
import ./journey { Prospect }
import ./timetable { Way }
import ./wayfinder { Foothold, way_from }

pub data Standing {
  key village: Village,
  prospect: Prospect,
  // The way that she's flying there, or else the quickest if she's too low to glide in.
  way: Way?,
  // When she'd be down there. It's only an estimate if she's too low and has no way.
  arrival: Int,
}

// One standing for each village, in their order.
pub fn outlook_of(flight: Flight) -> List<Standing> {
  footholds = flight.footholds()
  Village.all.map(village => standing_of(flight, footholds, village))
}

fn standing_of(flight: Flight, footholds: [Foothold], village: Village) -> Standing {
  prospect = flight.journey.prospect(village)
  var way = flight.course.way_to(village)
  if way is none and prospect == :too_low { way = way_from(flight.day.sky, footholds, village) }
  Standing { village, prospect, way, arrival: way?.lands() else flight.arrival_tick(village) }
}

// What a point on the screen means to someone who clicks there.
import ../rules/atlas { Village }
import ../rules/flight { Flight }
import ../rules/geometry { Point }
import ../rules/sky { reaches }
import ./camera { Camera, Spot }

// How many pixels a click may miss a mark by.
const slack = 36.0

pub type Target = village(Village) | thermal(Point) | open_country(bearing: F64)

pub fn target_at(camera: Camera, flight: Flight, pixel: Spot) -> Target {
  marks = Village.all.map(it => (it.at(), Target.village(it)))
    + flight.known_thermals().map(it => (it.at, Target.thermal(it.at)))
  nearest = marks.min_by(((at, _)) => pixels_apart(camera.show(at), pixel))
  if nearest is some((at, target))
      and (camera.show(at) - pixel).length() <= slack * camera.sprite_size() {
    return target
  }

  :open_country(bearing_at(camera, flight, pixel))
}

pub fn steer(edit flight: Flight, target: Target) {
  claim if target is :village(village) { flight.course.is_bound_for(village) }
  claim if target is :village(village)
      and reaches(flight.journey.sky, flight.journey.glider, village.at()) {
    flight.course == :land(village)
  }

  claim if target is :thermal(at) { flight.course == :circle(at) }

  match target {
    :village(village) => flight.land_at(village)
    :thermal(at) => flight.circle_at(at)
    :open_country(bearing) => flight.press_on(bearing)
  }
}

// A drag only turns a pilot who's pressing on. It never takes her from a village, a thermal or the
// storks.
pub fn veer(edit flight: Flight, bearing: F64) {
  claim if old flight.course is not :press_on(_) { identical(flight, old flight) }

  if flight.course is :press_on(_) { flight.press_on(bearing) }
}

pub fn bearing_at(camera: Camera, flight: Flight, pixel: Spot) -> F64 {
  (pixel - camera.show(flight.glider().at)).angle()
}

fn pixels_apart(a: Spot, b: Spot) -> Int { (a - b).length().to_int_clamped(0, 1_000_000) }

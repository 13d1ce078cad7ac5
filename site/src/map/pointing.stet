// What a point on the screen means to someone who clicks there.
import ../rules/flight { Flight }
import ../rules/sky { reaches }
import ./camera { Area, Camera, Spot }
import ./marks { Mark, Target }

// How many pixels a click may miss a mark by.
const slack = 36.0

// `openings` are the parts of the canvas that can be seen.
pub fn target_at(
  camera: Camera,
  flight: Flight,
  marks: [Mark],
  openings: [Area],
  pixel: Spot,
) -> Target {
  claim result is :open_country(_)
    or any mark in marks { identical(mark.target, result) and mark.shows_in(openings) }
  claim if any mark in marks { mark.shows_in(openings) and mark.has_picture_at(pixel) } {
    any mark in marks {
      identical(mark.target, result) and mark.has_picture_at(pixel)
    }
  } else if any mark in marks { mark.shows_in(openings) and mark.has_words_at(pixel) } {
    any mark in marks { identical(mark.target, result) and mark.has_words_at(pixel) }
  }

  showing = marks.filter(mark => mark.shows_in(openings))
  mark_at(showing, pixel, slack * camera.sprite_size())?.target
    else :open_country(bearing_at(camera, flight, pixel))
}

// A picture outranks words, and words outrank a near miss. Among equals, it's the nearest.
fn mark_at(marks: [Mark], pixel: Spot, reach: F64) -> Mark? {
  nearest = marks.sorted_by(mark => pixels_apart(mark.at, pixel))
  if nearest.first_where(mark => mark.has_picture_at(pixel)) is some(mark) { return mark }
  if nearest.first_where(mark => mark.has_words_at(pixel)) is some(mark) { return mark }
  nearest.first_where(mark => (mark.at - pixel).length() <= reach)
}

pub fn steer(edit flight: Flight, target: Target) {
  claim if target is :village(village) { flight.course.is_bound_for(village) }
  claim if target is :village(village)
      and reaches(flight.journey.sky, flight.journey.glider, village.at()) {
    flight.course == :land(village)
  }

  claim if target is :thermal(at) { flight.course == :circle(at) }

  match target {
    :village(village) => flight.land_at(village)
    :thermal(at) => flight.circle_at(at)
    :open_country(bearing) => flight.press_on(bearing)
  }
}

// A drag only turns a pilot who's pressing on. It never takes her from a village, a thermal or the
// storks.
pub fn veer(edit flight: Flight, bearing: F64) {
  claim if old flight.course is not :press_on(_) { identical(flight, old flight) }

  if flight.course is :press_on(_) { flight.press_on(bearing) }
}

pub fn bearing_at(camera: Camera, flight: Flight, pixel: Spot) -> F64 {
  (pixel - camera.show(flight.glider().at)).angle()
}

fn pixels_apart(a: Spot, b: Spot) -> Int { (a - b).length().to_int_clamped(0, 1_000_000) }

// Flies her without a page.
import ../rules/atlas { point_at }
import ../rules/day { Day }
import ../rules/flight { Flight }
import ../rules/glide { Wind }
import ../rules/journey { Journey }
import ../rules/sky { Move, Sky, Thermal }

pub fn fly(edit flight: Flight, ticks: Int) {
  for _ in 0..ticks { flight.tick() }
}

// She keeps to her course until she's down.
pub fn fly_out(edit flight: Flight) {
  while flight.glider().is_flying() { flight.tick() }
}

// She has followed the storks from take-off until this tick.
pub fn following_until(day: Int, tick: Int) -> Flight {
  var flight = Flight(Day(day))
  fly(edit flight, tick)
  flight
}

// A journey that starts over a point of the map, in kilometers. In its still air, a kilometer costs
// 40 meters.
pub fn over(east: Int, south: Int, height: Size, thermals: List<Thermal> = []) -> Journey {
  Journey(Sky { wind: Wind {}, thermals }, point_at(east, south), height)
}

pub fn repeat_move(edit journey: Journey, move: Move, ticks: Int) {
  for _ in 0..ticks { journey.advance(move) }
}

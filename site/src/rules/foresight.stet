// Looks ahead in a flight, without flying it.
import ./atlas { Village }
import ./charting { charted_thermals, feel_around }
import ./flight { Flight }
import ./sky { Glider, braking_rate, climb_rate }
import ./wayfinder { Survey }

// Her survey after so many ticks if nothing were touched, with the thermals on her map by then.
// It leaves out what she'd see and mourn, which makes it quick enough for every frame.
pub fn foresee(flight: Flight, ticks: Size) -> Survey {
  claim result.sky == flight.day.sky and result.start == path_ahead(flight, ticks)[ticks]

  path = path_ahead(flight, ticks)
  var felt = copy flight.felt
  for glider in path { feel_around(edit felt, flight.day.sky, glider) }
  known = charted_thermals(flight.day, flight.journey.called, felt, path[ticks].tick)
  Survey(flight.day.sky, known, path[ticks])
}

// Where she is now, and where she'd be after each of so many ticks on this course.
pub fn path_ahead(flight: Flight, ticks: Size) -> List<Glider> {
  claim result.size == ticks + 1 and result[0] == flight.journey.glider
  claim every i in 0..ticks {
    result[i + 1] == flight.day.sky.fly(result[i], flight.course.move(flight.day, result[i]))
  }

  var path: List<Glider> = [flight.glider()]
  for done in 0..ticks {
    invariant path.size == done + 1 and path[0] == flight.journey.glider

    path.push(flight.day.sky.fly(path[done], flight.course.move(flight.day, path[done])))
  }

  path
}

// When she'd be down in a village if she made for it now, with just enough climbing to get there.
pub fn arrival_tick(flight: Flight, village: Village) -> Int {
  glider = flight.glider()
  cost = flight.day.sky.cost(glider.at, village.at())
  spare = glider.height - cost
  glider.tick
    + cost
    + if spare >= 0 { spare.ceil_div(braking_rate) } else { (-spare).ceil_div(climb_rate) }
}

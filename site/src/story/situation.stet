// One line that tells the pilot how she's doing.
import ../rules/atlas { Village }
import ../rules/flight { Flight }
import ../rules/geometry { Point }
import ../rules/sky { Thermal }
import ../rules/timetable { Way }
import ./figures { clock }

// `is_urgent` means that she'll come down in open country unless she does something else.
pub data Situation { words: Text, is_urgent: Bool = false }

fn calm(words: Str) -> Situation { Situation { words } }

fn urgent(words: Str) -> Situation { Situation { words, is_urgent: true } }

// Advice on getting to a village is only given while there's one left to get to.
fn advised(flight: Flight, trouble: Str, advice: Str) -> Situation {
  has_hope = Village.all.any(village => flight.journey.prospect(village) != :lost)
  urgent("{trouble} {if has_hope { advice } else { "No village is left." }}")
}

pub fn situation_of(flight: Flight) -> Situation {
  if not flight.glider().is_flying() { return calm("You have landed.") }
  match flight.course {
    :land(village) => landing(flight, village)
    :fly(way) => on_the_way(flight, way)
    :follow(flock) => following(flight, flock)
    :circle(point) => circling(flight, point)
    :press_on(edge) if flight.glider().at == edge =>
      urgent("The map ends here, and you're sinking.")
    :press_on(_) if flight.glider().height < 200 =>
      advised(flight, "You're low.", "Find rising air, or a village.")
    :press_on(_) => calm("Pressing on.")
  }
}

// The height that she'd have left over a point, which is negative if she'd fall short.
pub fn spare_height(flight: Flight, point: Point) -> Int {
  flight.glider().height - flight.day.sky.cost(flight.glider().at, point)
}

fn name_of(flight: Flight, village: Village) -> Text {
  if flight.journey.has_seen(:village(village)) { village.title } else { "the village" }
}

fn on_the_way(flight: Flight, way: Way) -> Situation {
  (name, tick) = (name_of(flight, way.village), flight.glider().tick)
  doing = if way.leg_at(tick) is some(leg) and leg.thermal is not none {
    "Climbing to {leg.end.height} m, bound for {name}."
  } else if way.climbs_left(tick) > 0 {
    "Gliding to a thermal, bound for {name}."
  } else {
    "Gliding in to land at {name}."
  }

  calm("{doing} Down at {clock(way.lands())}.")
}

fn landing(flight: Flight, village: Village) -> Situation {
  name = name_of(flight, village)
  if flight.journey.prospect(village) == :lost {
    return urgent("You've lost {name} for good, and you're sinking.")
  }

  spare = spare_height(flight, village.at())
  if spare < 0 {
    return urgent("You're {-spare} m too low for {name}. Climb first.")
  }

  if flight.glider().at == village.at() { return calm("Spiraling down into {name}.") }
  calm("Gliding in to land at {name}, with {spare} m to spare.")
}

fn following(flight: Flight, flock: Int) -> Situation {
  (glider, storks) = (flight.glider(), flight.day.flocks[flock])
  lead = flight.lead_of(flock) else return urgent("You've lost the storks, and you're sinking.")
  if glider.at != lead.at { return calm("Following the storks to rising air.") }
  if storks.has_gone(glider.tick) and storks.last_stop().thermal == lead {
    return advised(
      flight,
      "The storks have gone out to sea, where you can't follow.",
      "Choose a village.",
    )
  }

  if glider.height < lead.top {
    how = if storks.at(glider.tick) == glider.at {
      "with the storks"
    } else {
      "on the storks' trail"
    }

    return calm("Climbing {how}, to {lead.top} m.")
  }

  if storks.has_left(lead, glider.tick) {
    return urgent("The storks have gone on, and you can't follow them from here.")
  }

  calm("At the top, waiting for the storks to move on.")
}

fn circling(flight: Flight, point: Point) -> Situation {
  glider = flight.glider()
  thermal = flight.known_thermals().first_where(it => it.at == point)
    else return urgent("There's no rising air here, and you're sinking.")
  if glider.at != point { return approaching(flight, thermal) }
  if glider.height < thermal.top {
    return calm("Climbing to {thermal.top} m. This air rises until {clock(thermal.dies)}.")
  }

  calm("This thermal goes no higher, and the afternoon is passing.")
}

fn approaching(flight: Flight, thermal: Thermal) -> Situation {
  spare = spare_height(flight, thermal.at)
  arrival = flight.glider().tick + flight.glider().height - spare
  if spare <= 0 {
    return urgent("You're {1 - spare} m too low for that thermal.")
  }

  if not thermal.is_alive(arrival) { return urgent("That thermal will die before you get there.") }
  calm("Gliding to a thermal, with {spare} m to spare. It rises until {clock(thermal.dies)}.")
}

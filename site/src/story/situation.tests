import random
import ../helpers/flights { fly, following_until }
import ../rules/atlas { point_at }
import ../rules/day { Day }
import ../rules/glide { Wind }
import ../rules/navigator { find_route }
import ../rules/sky { Sky }

// She takes off at (11, 37) with 600 m, and in this still air a kilometer costs 40 of them.
fn bound_for(thermal: Thermal, ticks: Int) -> Situation {
  sky = Sky { wind: Wind {}, thermals: [thermal] }
  var flight = Flight(Day { number: 0, sky, flocks: [], clouds: [thermal.at] })
  flight.circle_at(thermal.at)
  fly(edit flight, ticks)
  situation_of(flight)
}

const near = Thermal { at: point_at(16, 37), top: 700, dies: 900 }

test "she's told how a thermal will turn out, from the glide to its death" {
  expect bound_for(near, 0)
    == calm("Gliding to a thermal, with 400 m to spare. It rises until 2:30 pm.")
  expect bound_for(near, 299) == calm("Climbing to 700 m. This air rises until 2:30 pm.")
  expect bound_for(near, 300) == calm("This thermal goes no higher, and the afternoon is passing.")
  expect bound_for(near, 900) == urgent("There's no rising air here, and you're sinking.")
  expect bound_for(near, 1600) == calm("You have landed.")
}

test "she's warned off a thermal that's too far, or too old" {
  expect bound_for(Thermal { ..near, at: point_at(26, 37) }, 0)
    == urgent("You're 1 m too low for that thermal.")
  expect bound_for(Thermal { ..near, dies: 200 }, 0)
    == urgent("That thermal will die before you get there.")
}

fn bound_for_village(village: Village, thermals: List<Thermal>) -> Situation {
  sky = Sky { wind: Wind {}, thermals }
  var flight = Flight(Day { number: 0, sky, flocks: [], clouds: [] })
  flight.land_at(village)
  situation_of(flight)
}

test "a village that she hasn't seen isn't named" {
  expect bound_for_village(:alder_end, [])
    == calm("Gliding in to land at Alder End, with 510 m to spare.")
  expect bound_for_village(:damson, [Thermal { ..near, top: 1500 }])
    == urgent("You're 1041 m too low for the village. Climb first.")
  expect bound_for_village(:damson, [])
    == urgent("You've lost the village for good, and you're sinking.")
}

test "she isn't told to climb for a village that's been mourned" {
  var flight = following_until(1, 1200)
  flight.land_at(:alder_end)
  expect flight.journey.prospect(:alder_end) == :lost
  expect situation_of(flight) == urgent("You've lost Alder End for good, and you're sinking.")
}

// Flies a drawn day to the ground, with a change of mind every so often, and looks in on her.
fn fly_restlessly(seed: Int, look: fn(Flight)) {
  var rng = random.new(seed), flight = Flight(Day(1 + rng.below(9999)))
  var next_choice = rng.below(6000)
  while flight.glider().is_flying() {
    tick = flight.glider().tick
    if tick == next_choice {
      match rng.below(6) {
        0 => flight.land_at(Village.all[rng.below(Village.all.size)])
        1 => flight.press_on(rng.float() * 6.28)
        2 | 3 => flight.circle()
        else => flight.follow_storks()
      }

      next_choice += 1 + rng.below(if flight.course is :follow(_) { 4000 } else { 1500 })
    }

    if tick % 25 == 0 { look(flight) }
    flight.tick()
  }
}

fn has_route(flight: Flight, village: Village) -> Bool {
  find_route(flight.day.sky, flight.glider(), village.at()) is not none
}

test "however she flies, the line holds out a village just while she could still get there" {
  fly_restlessly(each(1..=60), flight => {
    words = situation_of(flight).words
    if flight.course is :land(village) {
      expect words.contains("for good") != has_route(flight, village)
    } else if words.contains("village") {
      expect words.contains("No village") != Village.all.any(village => has_route(flight, village))
    }
  })
}

test "a straggler isn't left waiting for storks that have gone" {
  var flight = following_until(4, 400)
  flight.circle()
  fly(edit flight, 2500)
  flight.follow_storks()
  fly(edit flight, 900)

  // They're over 45 km east of her, and their next thermal would die too soon after she got to it.
  expect flight.glider().at == point_at(23, 24)
  expect flight.day.flocks[0].at(flight.glider().tick).x > point_at(68, 0).x
  expect situation_of(flight)
    == urgent("The storks have gone on, and you can't follow them from here.")
}

test "however she flies, the storks are where the line says they are" {
  fly_restlessly(each(1..=60), flight => {
    :follow(flock) = flight.course else return
    (words, glider) = (situation_of(flight).words, flight.glider())
    storks = flight.day.flocks[flock].at(glider.tick)

    // They only ever fly eastward.
    if words.contains("with the storks") { expect storks == glider.at }
    if words.contains("waiting for the storks") { expect storks.x <= glider.at.x }
    if words.contains("storks have gone") { expect storks.x >= glider.at.x }
  })
}

test "on a way, the line says what she's doing and when she'll be down, and names only what she's seen" {
  var flight = Flight(Day(1)), lines = List<Text>()
  flight.land_at(:damson)
  while flight.glider().is_flying() {
    now = situation_of(flight)
    expect not now.is_urgent
    expect now.words.contains("Damson") == flight.journey.has_seen(:village(:damson))
    if lines.last() != now.words { lines.push(now.words) }
    flight.tick()
  }

  expect lines == [
    "Gliding to a thermal, bound for the village. Down at 2:52 pm.",
    "Climbing to 1050 m, bound for the village. Down at 2:52 pm.",
    "Gliding to a thermal, bound for the village. Down at 2:52 pm.",
    "Climbing to 393 m, bound for the village. Down at 2:52 pm.",
    "Gliding in to land at the village. Down at 2:52 pm.",
    "Gliding in to land at Damson. Down at 2:52 pm.",
  ]
}

import random
import ../helpers/flights { fly, fly_out, over, repeat_move }
import ../rules/atlas { Caller, all_places, point_at }
import ../rules/day { Day }
import ../rules/flight { Flight }
import ../rules/geometry { Point, centimeter, kilometer }
import ../rules/glide { Wind }
import ../rules/sky { Glider, Sky }

fn dropped_at(at: Point) -> Memoir {
  var journey = Journey(Sky { wind: Wind { x: 1000 }, thermals: [] }, at, 60)
  repeat_move(edit journey, :circle, 60)
  memoir_of(journey)
}

test "landing in a village tells its life, and mourns the other eleven" {
  memoir = dropped_at(Village.damson.at())
  expect memoir.title == "Grower of plums"
  expect paragraph(memoir.life)
    .starts_with("It was 2:02 pm. The pickers were still up their ladders in Damson")
  expect memoir.laments.size == 11 and not memoir.laments.any(line => line.words.contains("plum"))
}

test "she settles in a field, on the lake or at sea too" {
  field = dropped_at(point_at(55, 40))
  expect field.title == "The woman in the field" and field.laments.size == 12
  expect field.life[1].text() == "I came down in a field, 5 km south-east of Damson."
  expect dropped_at(point_at(60, 61)).title == "The woman on the raft"
  expect dropped_at(point_at(139, 60)).life[1].text() == "I came down on the water."
}

test "falling a hand's breadth short of a village is still a field" {
  memoir = dropped_at(Point { ..Village.damson.at(), x: Village.damson.at().x - 10 * centimeter })
  expect memoir.life[1].text() == "I came down in a field, 1 m west of Damson."
}

// This is worked out apart from the journey's own sight, in kilometers.
fn is_in_sight(glider: Glider, place: Place) -> Bool {
  distance = F64(place.at().x - glider.at.x).hypot(F64(place.at().y - glider.at.y)) / F64(kilometer)
  distance <= 6.0 + 0.008 * F64(glider.height)
}

test "whatever the flight, the finished text names just the places that came within sight" {
  seed = each(1..=40)
  var rng = random.new(seed), flight = Flight(Day(seed)), sighted = Set<Text>()
  parting = rng.below(7000)
  loop {
    glider = flight.glider()
    for place in all_places() {
      if is_in_sight(glider, place) { sighted.add(place.title()) }
    }

    if not glider.is_flying() { break }
    if glider.tick % 900 == 0 { _ = flight.call(Caller.all[rng.below(5)]) }
    if glider.tick == parting { flight.press_on(rng.float() * 6.28) }
    if glider.tick > parting and seed % 2 == 0 and flight.course is :press_on(_) {
      if Village.all.last_where(it => flight.journey.prospect(it) == :in_reach) is some(village) {
        flight.land_at(village)
      }
    }

    flight.tick()
  }

  memoir = memoir_of(flight.journey)
  text = memoir.text()
  for place in all_places() {
    expect text.contains(place.title()) == sighted.has(place.title())
  }

  expect not text.has('@')
  expect Set.of(memoir.laments.map(line => line.text())).size
    == if flight.journey.settled_in() is none { 12 } else { 11 }
}

test "the memoir goes by the hour at which she touched down" {
  var journey = over(52, 36, 3150)
  repeat_move(edit journey, :circle, 3150)
  expect paragraph(memoir_of(journey).life)
    .starts_with("It was 3:45 pm. I landed in Damson after the picking")
}

// The proof goes by whole names, as they're spelled, so it would miss "a whale" or "the Circus".
test "the memoir's own words don't mention a place loosely either" {
  parts = Sight.all.map(sight => Text(memory_of(sight)))
    + Caller.all.map(caller => call_to(caller).memory)
    + Ground.all.map(ground => "{open_title(ground)} {open_work(ground)}")
    + [open_company_line(true).words, open_company_line(false).words]
    + [meant_line(home, true).words, meant_line(home, false).words]
  prose = parts.join(" ").lower_ascii()
  for place in all_places() {
    words = place.title().lower_ascii()
    expect not prose.contains(words.replace("the ", ""))
    if place is :sight(_) { expect not prose.contains(words.cut_last(' ').1 else words) }
  }
}

test "a pilot who saw the horses and the wedding from afar doesn't say that she was over them" {
  // She never comes within 10 km of either.
  (sight, east, south) = each((Sight.horses, 23, 42), (Sight.wedding, 43, 27))
  var journey = over(east, south, 600)
  repeat_move(edit journey, :circle, 600)
  text = memoir_of(journey).text()
  expect text.contains(sight.title)
  expect not text.contains("My shadow") and not text.contains("passed over")
}

// She can see 15 km from the top of a thermal, and that's all that a sighting is known to be.
test "every sighting says only that she noticed the place, and nothing that needs her to be near" {
  (before, after) = memory_of(each(Sight.all)).cut('@')
  expect ["I saw ", "I watched ", "I made out ", "I smelled "].any(verb => before.ends_with(verb))

  words = (after else "").replace(",", "").replace(".", "").split(' ').list()
  for nearness in ["we", "us", "me", "my", "over", "under", "below", "among", "beside", "past"] {
    expect not words.has(nearness)
  }
}

test "a village that she meant to land at is named only if she had seen it by the end" {
  (ticks_with_storks, ending) = each((0, "a village that I never saw"), (2100, "Damson"))
  var flight = Flight(Day(1))
  flight.land_at(home)
  flight.tick()
  flight.land_at(:damson)
  flight.tick()
  expect not flight.journey.has_seen(:village(:damson))

  flight.follow_storks()
  fly(edit flight, ticks_with_storks)
  flight.circle()
  fly_out(edit flight)
  memoir = memoir_of(flight.journey)
  expect paragraph(memoir.flight)
    .ends_with("I never switched the radio on. For a while I meant to land at {ending}.")
  expect memoir.text().contains("Damson") == (ending == "Damson")
}

test "however she changes her mind, one sentence tells of the last other village that she flew for" {
  set_time_limit(120s)
  var rng = random.new(each(1..=150)), flight = Flight(Day(1 + rng.below(9999)))

  // The model goes by what the player did, and not by her course or her journey's list.
  var chosen: Village? = none, flown_for = List<Village>()
  for _ in 0..rng.below(10) {
    in_reach = Village.all.filter(it => flight.journey.prospect(it) == :in_reach)
    match rng.below(6) {
      0 => {
        flight.circle()
        chosen = none
      }
      1 => {
        flight.press_on(rng.float() * 6.28)
        chosen = none
      }
      2 => _ = flight.call(Caller.all[rng.below(5)])
      else => {
        village = if rng.chance(0.5) and in_reach.last() is some(near) {
          near
        } else {
          Village.all[rng.below(12)]
        }

        flight.land_at(village)
        chosen = village
      }
    }

    // No ticks at all is a pause.
    for _ in 0..[0, 0, 1, 30, 400][rng.below(5)] { fly_on(edit flight, chosen, edit flown_for) }
  }

  while flight.glider().is_flying() { fly_on(edit flight, chosen, edit flown_for) }
  memoir = memoir_of(flight.journey)
  sentences = memoir.text().split_text("meant to land").list().size - 1
  elsewhere = flown_for.filter(it => it.at() != flight.glider().at)
  expect sentences == min(elsewhere.size, 1)
  if elsewhere.last() is some(village) {
    is_seen = flight.journey.has_seen(:village(village))
    name = if is_seen { village.title } else { "a village that I never saw" }
    expect paragraph(memoir.flight).ends_with(". For a while I meant to land at {name}.")
    expect memoir.text().contains(village.title) == is_seen
    expect memoir.laments.count(it => it == lament_for(flight.journey, village)) == 1
  }
}

fn fly_on(edit flight: Flight, chosen: Village?, edit flown_for: List<Village>) {
  if flight.glider().is_flying() and chosen is some(village) { flown_for.push(village) }
  flight.tick()
}

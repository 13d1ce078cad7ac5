// The memoir that she writes, long after she has landed.
import ../rules/atlas { Caller, Place, Sight, Village, home }
import ../rules/geometry { Point }
import ../rules/glide { Wind }
import ../rules/ground { Ground, ground_at }
import ../rules/journey { Journey }
import ./calls { call_to }
import ./figures {
  clock, describe_whereabouts, describe_wind, forecast_names_nothing, whereabouts_name_nothing,
}
import ./future { Future, future_in, has_honest_lines, is_honest, lament_for }
import ./line { Line, is_discreet, spelled }
import ./wording {
  blocks_join, names_only, names_stop_after_of, names_stop_at, numbers_name_nothing, sentences_join,
}

pub data Memoir { title: Text, flight: List<Line>, life: List<Line>, laments: List<Line> }

spec fn are_honest(journey: Journey, lines: [Line]) -> Bool {
  every line in lines { is_honest(journey, line) }
}

// Whether a line says where she meant to land.
spec fn is_second_thought(line: Line) -> Bool { line.words.bytes.contains("meant to land") }

spec fn meant_sentence(village: Village, is_seen: Bool) -> [u8] {
  "For a while I meant to land at "
    + (if is_seen { village.title } else { "a village that I never saw" })
    + "."
}

pub fn memoir_of(journey: Journey) -> Memoir {
  // No line names a place that she didn't see.
  claim are_honest(journey, result.flight)
  claim are_honest(journey, result.life)
  claim are_honest(journey, result.laments)

  // The title names none at all.
  claim names_only(result.title, [])

  // No other name turns up in the two paragraphs that the page shows, or in the file that she
  // keeps.
  claim names_only(run_together(result.flight, ' '), journey.seen)
  claim names_only(run_together(result.life, ' '), journey.seen)
  claim names_only(laid_out(result), journey.seen)

  // She settles where she landed: the life is that village's, as of the tick that she touched down.
  claim if journey.settled_in() is some(village) {
    future_in(journey, village, journey.glider.tick) is some(future)
      and result.title == future.title
      and result.life[1..] == [future.arrival, future.work, future.company]
  }

  // If she meant to land somewhere else, the first paragraph says so once, at its end.
  claim result.flight.count(is_second_thought)
    == if journey.meant_instead() is none { 0 } else { 1 }
  claim if journey.meant_instead() is some(village) {
    result.flight.last() is some(line)
      and spelled(line) == meant_sentence(village, journey.seen.has(:village(village)))
  }

  // Each loss leaves one line, and nothing else does.
  claim result.laments == journey.losses.map(loss => lament_for(journey, loss.village))

  life = life_of(journey)
  memoir = Memoir {
    title: life.title,
    flight: leaving(journey)
      + sightings(journey)
      + conversations(journey)
      + second_thoughts(journey),
    life: [hour_line(journey.glider.tick), life.arrival, life.work, life.company],
    laments: journey.losses.map(loss => lament_for(journey, loss.village)),
  }

  proof honest_memoirs_lay_out(journey, memoir)
  memoir
}

fn hour_line(tick: Int) -> Line {
  claim is_discreet(result) and result.place is none

  words = "It was {clock(tick)}."
  proof numbers_name_nothing(words, [])
  Line { words }
}

fn weather_line(wind: Wind) -> Line {
  claim is_discreet(result) and result.place is none and not is_second_thought(result)

  forecast = describe_wind(wind)
  words = "The wind was {forecast}, and I had left a note."
  proof forecast_names_nothing(forecast)
  Line { words }
}

fn leaving(journey: Journey) -> List<Line> {
  claim are_honest(journey, result) and not result.any(is_second_thought)

  weather = weather_line(journey.sky.wind)
  if not journey.has_seen(:village(home)) { return [weather] }
  [Line { words: "I left @ on the day that the storks did.", place: Place.village(home) }, weather]
}

fn sightings(journey: Journey) -> List<Line> {
  claim are_honest(journey, result) and not result.any(is_second_thought)

  lines = journey.seen.filter_map(place => match place {
    :sight(sight) => sight_line(sight)
    :village(_) => none
  })

  if lines.is_empty() { [Line { words: "I saw fields, mostly. They were enough." }] } else { lines }
}

fn sight_line(sight: Sight) -> Line {
  claim result.place == Place.sight(sight)
  claim is_discreet(result) and not is_second_thought(result) by { cases sight }

  Line { words: memory_of(sight), place: Place.sight(sight) }
}

// Each has to be true from as far off as she can see.
table memory_of(sight: Sight) -> Str {
  :wedding => "I made out @, a thread of white along a lane, and wished them joy, whoever they were."
  :horses  => "I watched @ running, small as blown seed, with nobody calling them home."
  :stones  => "I saw @, laid out by people who must have hoped that someone would look from here."
  :steeple => "I saw @, with a heron standing on its weathercock."
  :fire    => "I smelled @ before I saw it, a thin red hem being drawn across the hill."
  :circus  => "I watched @ put up its tent, like a slow flower."
  :whale   => "And I saw @. It breathed, and I found that I had not been."
}

fn conversations(journey: Journey) -> List<Line> {
  claim are_honest(journey, result) and not result.any(is_second_thought)

  if journey.called.is_empty() { return [Line { words: "I never switched the radio on." }] }
  journey.called.map(caller => call_line(caller))
}

fn call_line(caller: Caller) -> Line {
  claim result.place is none
  claim is_discreet(result) and not is_second_thought(result)

  Line { words: call_to(caller).memory }
}

fn second_thoughts(journey: Journey) -> List<Line> {
  village = journey.meant_instead() else return []
  [meant_line(village, journey.has_seen(:village(village)))]
}

// She can make for a village without ever seeing it, and then the memoir mustn't name it.
fn meant_line(village: Village, is_seen: Bool) -> Line {
  claim is_second_thought(result) and spelled(result) == meant_sentence(village, is_seen)
  claim result.place == if is_seen { some(Place.village(village)) } else { none }
  claim is_discreet(result)

  if not is_seen {
    return Line { words: "For a while I meant to land at a village that I never saw." }
  }

  Line { words: "For a while I meant to land at @.", place: Place.village(village) }
}

fn life_of(journey: Journey) -> Future {
  claim has_honest_lines(journey, result)
  claim names_only(result.title, [])

  village = journey.settled_in() else return life_in_the_open(journey)
  future_in(journey, village, journey.glider.tick)
    else panic("she has landed in a village without seeing it")
}

// She settles wherever she lands, even if there's nothing there.
fn life_in_the_open(journey: Journey) -> Future {
  claim has_honest_lines(journey, result)
  claim names_only(result.title, [])

  ground = ground_at(journey.glider.at)
  proof open_titles_name_nothing(ground)
  Future {
    title: open_title(ground),
    arrival: coming_down(journey, ground),
    work: open_work_line(ground),
    company: open_company_line(journey.called.is_empty()),
  }
}

fn open_work_line(ground: Ground) -> Line {
  claim result.place is none
  claim is_discreet(result) by { cases ground }

  Line { words: open_work(ground) }
}

fn open_company_line(was_silent: Bool) -> Line {
  claim result.place is none and is_discreet(result)

  if was_silent {
    return Line {
      words: "Nobody knew where to write to me, and the storks were my only regular visitors.",
    }
  }

  Line {
    words: "Word got round by radio, and in time there were enough of us to need a name for the place.",
  }
}

fn coming_down(journey: Journey, ground: Ground) -> Line {
  claim is_honest(journey, result)

  here = journey.glider.at
  how = if ground == :field { "I came down in a field" } else { "I came down on the water" }
  nearest = Village.all
      .filter(village => journey.has_seen(:village(village)))
      .min_by(village => here.meters_to(village.at()))
    else return Line { words: "{how}." }
  bearing_line(how, nearest, here)
}

fn bearing_line(how: Str, village: Village, here: Point) -> Line {
  proved require names_only(how, []) and not how.bytes.has('@')
  claim is_discreet(result) and result.place == Place.village(village)

  whereabouts = describe_whereabouts(village.at(), here)
  spec before = how + [','] + (" " + whereabouts + " of ")
  proof whereabouts_name_nothing(whereabouts)
  proof names_stop_after_of(before, village)
  proof cut_join(before, '@', ".")
  Line { words: "{how}, {whereabouts} of @.", place: Place.village(village) }
}

table open_title(ground: Ground) -> Str {
  :field => "The woman in the field"
  :lake  => "The woman on the raft"
  :sea   => "The woman the tide brought"
}

proof fn open_titles_name_nothing(ground: Ground) { claim names_only(open_title(ground), []) }

table open_work(ground: Ground) -> Str {
  :field => "I had promised to stay wherever I landed, so I slept under the wing, and by degrees it became the porch."
  :lake  => "The glider floated. I added a plank a year, and grew beans up the rudder."
  :sea   => "Some sardine fishers hauled me in with the catch, and I have been working off the passage ever since."
}

// The memoir as a file to keep.
pub fn Memoir.text(self) -> Text {
  claim result == laid_out(self)

  laments = @laments.map(line => line.text()).join("\n")
  "{@title}\n\n{paragraph(@flight)}\n\n{paragraph(@life)}\n\nPlaces I could have landed\n\n{laments}\n"
}

pub fn paragraph(lines: [Line]) -> Text {
  claim result == run_together(lines, ' ')

  lines.map(line => line.text()).join(" ")
}

spec fn run_together(lines: [Line], gap: u8) -> [u8] {
  lines.map(line => spelled(line)).join([gap])
}

spec fn laid_out(memoir: Memoir) -> [u8] {
  memoir.title
    + "\n\n"
    + run_together(memoir.flight, ' ')
    + "\n\n"
    + run_together(memoir.life, ' ')
    + "\n\n"
    + "Places I could have landed"
    + "\n\n"
    + run_together(memoir.laments, '\n')
    + "\n"
}

proof fn honest_memoirs_lay_out(journey: Journey, memoir: Memoir) {
  require names_only(memoir.title, []) and are_honest(journey, memoir.flight)
  require are_honest(journey, memoir.life) and are_honest(journey, memoir.laments)
  claim names_only(run_together(memoir.flight, ' '), journey.seen)
  claim names_only(run_together(memoir.life, ' '), journey.seen)
  claim names_only(laid_out(memoir), journey.seen)

  honest_lines_join(journey, memoir.flight, ' ')
  honest_lines_join(journey, memoir.life, ' ')
  honest_lines_join(journey, memoir.laments, '\n')
  spec flight = run_together(memoir.flight, ' ')
  spec life = run_together(memoir.life, ' ')
  spec laments = run_together(memoir.laments, '\n')
  spec first = memoir.title + "\n\n" + flight
  spec second = first + "\n\n" + life
  spec third = second + "\n\n" + "Places I could have landed"
  blocks_join(memoir.title, flight, journey.seen)
  blocks_join(first, life, journey.seen)
  prove names_only("Places I could have landed", [])
  blocks_join(second, "Places I could have landed", journey.seen)
  blocks_join(third, laments, journey.seen)
  prove names_only("", [])
  names_stop_at(third + "\n\n" + laments, '\n', "", journey.seen)
}

proof fn honest_lines_join(journey: Journey, lines: [Line], gap: u8) {
  require are_honest(journey, lines) and gap is ' ' | '\n'
  claim names_only(run_together(lines, gap), journey.seen)

  sentences_join(lines.map(line => spelled(line)), gap, journey.seen)
}

// The memoir that she writes, long after she has landed.
import ../rules/atlas { Place, Sight, Village, home }
import ../rules/day { clock, describe_way, describe_wind }
import ../rules/ground { Ground, ground_at }
import ../rules/journey { Journey }
import ./calls { call_to }
import ./future { Future, Line, future_in, is_honest, lament_for }

pub data Memoir { title: Text, flight: List<Line>, life: List<Line>, laments: List<Line> }

spec fn are_honest(journey: Journey, lines: [Line]) -> Bool {
  every line in lines { is_honest(journey, line) }
}

pub fn memoir_of(journey: Journey) -> Memoir {
  // No line names a place that she didn't see.
  claim are_honest(journey, result.flight)
  claim are_honest(journey, result.life)
  claim are_honest(journey, result.laments)

  // Each loss leaves one line, and nothing else does.
  claim result.laments == journey.losses.map(loss => lament_for(journey, loss.village))

  life = life_of(journey)
  Memoir {
    title: life.title,
    flight: leaving(journey) + sightings(journey) + conversations(journey),
    life: [
      Line { words: "It was {clock(journey.glider.tick)}." },
      life.arrival,
      life.work,
      life.company,
    ],
    laments: journey.losses.map(loss => lament_for(journey, loss.village)),
  }
}

fn leaving(journey: Journey) -> List<Line> {
  claim are_honest(journey, result)

  weather = Line { words: "The wind was {describe_wind(journey.sky.wind)}, and I had left a note." }
  if not journey.has_seen(:village(home)) { return [weather] }
  [Line { words: "I left @ on the day that the storks did.", place: Place.village(home) }, weather]
}

fn sightings(journey: Journey) -> List<Line> {
  claim are_honest(journey, result)

  lines = journey.seen.filter_map(place => match place {
    :sight(sight) => Line { words: memory_of(sight), place }
    :village(_) => none
  })

  if lines.is_empty() { [Line { words: "I saw fields, mostly. They were enough." }] } else { lines }
}

table memory_of(sight: Sight) -> Str {
  :wedding => "I passed over @, and the whole procession stopped to wave, so that I am in the photographs."
  :horses  => "My shadow set @ running, and for a while we kept level."
  :stones  => "I saw @, laid out by people who must have hoped that someone would look from here."
  :steeple => "I saw @, with a heron standing on its weathercock."
  :fire    => "I smelled @ before I saw it, a thin red hem being drawn across the hill."
  :circus  => "I watched @ put up its tent, like a slow flower."
  :whale   => "And I saw @. It breathed, and I found that I had not been."
}

fn conversations(journey: Journey) -> List<Line> {
  claim are_honest(journey, result)

  if journey.called.is_empty() { return [Line { words: "I never switched the radio on." }] }
  journey.called.map(caller => Line { words: call_to(caller).memory })
}

fn life_of(journey: Journey) -> Future {
  claim is_honest(journey, result.arrival)
    and is_honest(journey, result.work)
    and is_honest(journey, result.company)

  village = journey.settled_in() else return life_in_the_open(journey)
  future_in(journey, village, journey.glider.tick)
    else panic("she has landed in a village without seeing it")
}

// She settles wherever she lands, even if there's nothing there.
fn life_in_the_open(journey: Journey) -> Future {
  claim is_honest(journey, result.arrival)
    and result.work.place is none
    and result.company.place is none

  ground = ground_at(journey.glider.at)
  company = if journey.called.is_empty() {
    "Nobody knew where to write to me, and the storks were my only regular visitors."
  } else {
    "Word got round by radio, and in time there were enough of us to need a name for the place."
  }

  Future {
    title: open_title(ground),
    arrival: coming_down(journey, ground),
    work: Line { words: open_work(ground) },
    company: Line { words: company },
  }
}

fn coming_down(journey: Journey, ground: Ground) -> Line {
  claim is_honest(journey, result)

  here = journey.glider.at
  how = if ground == :field { "I came down in a field" } else { "I came down on the water" }
  nearest = Village.all
      .filter(village => journey.has_seen(:village(village)))
      .min_by(village => here.meters_to(village.at()))
    else return Line { words: "{how}." }
  Line { words: "{how}, {describe_way(nearest.at(), here)} of @.", place: Place.village(nearest) }
}

table open_title(ground: Ground) -> Str {
  :field => "The woman in the field"
  :lake  => "The woman on the raft"
  :sea   => "The woman the tide brought"
}

table open_work(ground: Ground) -> Str {
  :field => "I had promised to stay wherever I landed, so I slept under the wing, and by degrees it became the porch."
  :lake  => "The glider floated. I added a plank a year, and grew beans up the rudder."
  :sea   => "Some sardine fishers hauled me in with the catch, and I have been working off the passage ever since."
}

// The memoir as a file to keep.
pub fn Memoir.text(self) -> Text {
  laments = @laments.map(line => line.text()).join("\n")
  "{@title}\n\n{paragraph(@flight)}\n\n{paragraph(@life)}\n\nPlaces I could have landed\n\n{laments}\n"
}

pub fn paragraph(lines: [Line]) -> Text { lines.map(line => line.text()).join(" ") }

// What a village would be to her, given how she got there, and what it is once it's lost.
import ../rules/atlas { Place, Village }
import ../rules/journey { Journey }
import ../rules/ticks { tick_at }
import ./line { Line, is_discreet }
import ./proofreading { tales_are_discreet }
import ./tales { tale_of }
import ./wording { names_only }

// Whether a line's text names no place but its own, and she has seen that one.
pub spec fn is_honest(journey: Journey, line: Line) -> Bool {
  is_discreet(line) and if line.place is some(place) { journey.seen.has(place) }
}

pub data Future { title: Text, arrival: Line, work: Line, company: Line }

pub spec fn has_honest_lines(journey: Journey, future: Future) -> Bool {
  is_honest(journey, future.arrival)
    and is_honest(journey, future.work)
    and is_honest(journey, future.company)
}

pub fn late_tick(village: Village) -> Int {
  (hour, minute) = tale_of(village).late_from
  tick_at(hour, minute)
}

// The life that she'd have if she came down at this tick. It's none until she has seen the village.
pub fn future_in(journey: Journey, village: Village, tick: Int) -> Future? {
  claim (result is not none) == journey.seen.has(:village(village))
  claim if result is some(future) { has_honest_lines(journey, future) }

  // The title names no place, and hints at a sight only if she has seen it.
  claim if result is some(future) {
    spec tale = tale_of(village)
    names_only(future.title, [])
      and future.title
        == if journey.seen.has(:sight(tale.muse)) { tale.inspired.title } else { tale.plain.title }
  }

  if not journey.has_seen(:village(village)) { return none }
  proof tales_are_discreet(village)
  tale = tale_of(village)
  muse: Place? = if journey.has_seen(:sight(tale.muse)) { Place.sight(tale.muse) } else { none }
  work = if muse is none { tale.plain } else { tale.inspired }
  Future {
    title: work.title,
    arrival: Line {
      words: if tick < late_tick(village) { tale.early } else { tale.late },
      place: Place.village(village),
    },
    work: Line { words: work.words, place: muse },
    company: Line {
      words: if journey.called.has(tale.confidant) { tale.together } else { tale.alone },
    },
  }
}

// A life that's lost still leaves its line if she never saw the village, but not the village's
// name.
pub fn lament_for(journey: Journey, village: Village) -> Line {
  claim is_honest(journey, result)

  // It's this village's line, and no other's.
  claim result.words == tale_of(village).lament or result.words == tale_of(village).nameless_lament
  claim (result.place == Place.village(village)) == journey.seen.has(:village(village))

  proof tales_are_discreet(village)
  tale = tale_of(village)
  if not journey.has_seen(:village(village)) { return Line { words: tale.nameless_lament } }
  Line { words: tale.lament, place: Place.village(village) }
}

// That no tale names a place by itself. There are too many words for the prover to read, so the
// build reads them with code that's proved, and the proof fails if it finds a name.
import ../rules/atlas { Place, Village }
import ./line { Line, is_discreet }
import ./tales { tale_of }
import ./wording { names_only, places_named }

pub spec fn has_discreet_tale(village: Village) -> Bool {
  tale = tale_of(village)
  is_discreet(Line { words: tale.early, place: Place.village(village) })
    and is_discreet(Line { words: tale.late, place: Place.village(village) })
    and is_discreet(Line { words: tale.lament, place: Place.village(village) })
    and is_discreet(Line { words: tale.inspired.words, place: Place.sight(tale.muse) })
    and is_discreet(Line { words: tale.plain.words })
    and is_discreet(Line { words: tale.alone })
    and is_discreet(Line { words: tale.together })
    and is_discreet(Line { words: tale.nameless_lament })
    and names_only(tale.plain.title, [])
    and names_only(tale.inspired.title, [])
}

pub proof fn tales_are_discreet(village: Village) {
  claim has_discreet_tale(village)

  // If this fails, one of the tales didn't pass. future.tests says which.
  prove passed[Int(village)].village == village

  vouch_for(passed[Int(village)])
}

type Passed { village: Village }
  claim has_discreet_tale(@village)

const passed: List<Passed> = Village.all.filter_map(proofread)

proof fn vouch_for(tale: Passed) { claim has_discreet_tale(tale.village) }

fn proofread(village: Village) -> Passed? {
  tale = tale_of(village)
  has_passed = passes(tale.early, Place.village(village))
    and passes(tale.late, Place.village(village))
    and passes(tale.lament, Place.village(village))
    and passes(tale.inspired.words, Place.sight(tale.muse))
    and [tale.plain.words, tale.alone, tale.together, tale.nameless_lament].all(
      words => passes(words, none)
    )
    and places_named(tale.plain.title).is_empty()
    and places_named(tale.inspired.title).is_empty()
  if has_passed { Passed { village } } else { none }
}

fn passes(words: Str, place: Place?) -> Bool {
  claim if result { is_discreet(Line { words, place }) }

  text = Line { words, place }.text()
  text.ends_with(".") and places_named(text).all(named => place == named)
}

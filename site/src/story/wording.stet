// Which places a text names, and why putting texts together never names another by accident.
import ../rules/atlas { Place, Village, all_places }

// Whether every place whose name is anywhere in the text is one of these.
pub spec fn names_only(text: [u8], places: [Place]) -> Bool {
  every place: Place {
    if text.contains(place.title()) { places.has(place) }
  }
}

// The places whose names are anywhere in a text.
pub fn places_named(text: Str) -> List<Place> {
  claim every place: Place { result.has(place) == text.bytes.contains(place.title()) }

  all_places().filter(place => text.contains(place.title()))
}

pub spec fn is_sentence(text: [u8]) -> Bool { text.size > 0 and text[text.size - 1] == '.' }

// No name has a full stop, a comma or a line break in it, so none can run across one.
pub proof fn names_stop_at(a: [u8], mark: u8, b: [u8], places: [Place]) {
  require mark is '.' | ',' | '\n'
  require names_only(a, places) and names_only(b, places)
  claim names_only(a + [mark] + b, places)
}

pub proof fn blocks_join(a: [u8], b: [u8], places: [Place]) {
  require names_only(a, places) and names_only(b, places)
  claim names_only(a + "\n\n" + b, places)
}

pub proof fn sentences_join(sentences: [[u8]], gap: u8, places: [Place]) {
  require gap == ' ' or gap == '\n'
  require every sentence in sentences { is_sentence(sentence) and names_only(sentence, places) }
  claim names_only(sentences.join([gap]), places)
  claim if sentences.size > 0 { is_sentence(sentences.join([gap])) }

  if sentences.size > 1 {
    spec earlier = sentences[..sentences.size - 1]
    sentences_join(earlier, gap, places)
    sentence_goes_on(earlier.join([gap]), gap, sentences[sentences.size - 1], places)
  }
}

proof fn sentence_goes_on(a: [u8], gap: u8, b: [u8], places: [Place]) {
  require (gap == ' ' or gap == '\n')
    and is_sentence(a)
    and names_only(a, places)
    and names_only(b, places)
  claim names_only(a + [gap] + b, places)
}

// What's left of a text once its numbers are taken out.
pub spec fn unnumbered(text: [u8]) -> [u8] { text.filter(c => not ('0' <= c <= '9')) }

pub proof fn figure_drops_out(figure: Int, unit: Str, direction: Str) {
  require figure >= 0 and unnumbered(unit) == unit and unnumbered(direction) == direction
  claim unnumbered("{figure}{unit}{direction}") == unit + direction
}

// No name has a digit in it, so a text names no more than it would without its numbers.
pub proof fn numbers_name_nothing(text: [u8], places: [Place]) {
  require names_only(unnumbered(text), places)
  claim names_only(text, places)

  prove every place: Place {
    if text.contains(place.title()) { places.has(place) }
  } by {
    prove unnumbered(place.title()) == place.title()
    prove every at in 0..=text.size {
      if appears_at(text, place.title(), at) { unnumbered(text).contains(place.title()) }
    } by {
      survives(text, place.title(), at)
    }
  }
}

proof fn survives(text: [u8], name: [u8], at: Int) {
  require appears_at(text, name, at) and unnumbered(name) == name
  claim unnumbered(text).contains(name)

  spec before = text[..at]
  spec after = text[at + name.size..]
  prove text == before + name + after
}

// No name has a capital after "of", so none can begin before a village's name and run into it.
pub proof fn names_stop_after_of(a: [u8], village: Village) {
  require names_only(a, []) and a.ends_with(" of ")
  claim names_only(a + village.title + ".", [Place.village(village)])

  spec b = village.title + "."
  prove 'A' <= b[0] <= 'Z' and names_only(b, [Place.village(village)])
  prove every place: Place {
    if (a + b).contains(place.title()) { place == :village(village) }
  } by {
    prove has_no_capital_after_of(place.title())
    found_beside_of(a, b, place.title())
  }
}

spec fn has_no_capital_after_of(name: [u8]) -> Bool {
  name.size > 0 and name[0] != ' ' and every i in 2..name.size {
    not (name[i - 2] == 'f' and name[i - 1] == ' ' and 'A' <= name[i] <= 'Z')
  }
}

proof fn found_beside_of(a: [u8], b: [u8], name: [u8]) {
  require a.size >= 2
    and a[a.size - 2] == 'f'
    and a[a.size - 1] == ' '
    and b.size > 0
    and 'A' <= b[0] <= 'Z'
  require has_no_capital_after_of(name)
  claim if (a + b).contains(name) { a.contains(name) or b.contains(name) }
}

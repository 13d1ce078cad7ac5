// A sentence or two of the memoir, and the text that it's shown as.
import ../rules/atlas { Place }
import ./wording { is_sentence }

// It can name one place, where its words have an @.
pub data Line { words: Text, place: Place? = none }

pub spec fn spelled(line: Line) -> [u8] {
  place = line.place else return line.words
  (before, some(after)) = line.words.bytes.cut('@') else return line.words
  before + place.title() + after
}

pub fn Line.text(self) -> Text {
  claim result == spelled(self)

  place = @place else return @words
  (before, some(after)) = @words.cut('@') else return @words
  "{before}{place.title()}{after}"
}

// Whether a line's text is a sentence that names no place but the one that it was given.
pub spec fn is_discreet(line: Line) -> Bool {
  is_sentence(spelled(line)) and every place: Place {
    if spelled(line).contains(place.title()) { line.place == place }
  }
}

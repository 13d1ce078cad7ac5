// A finished memoir, as it's shown and shelved.
import json { Json }
import ../rules/journey { Journey }
import ./future { lament_for }
import ./line { spelled }
import ./memoir { memoir_of, paragraph }
import ./wording { names_only }

pub data Lament { words: Text, is_nameless: Bool }
Lament is Json

// It holds the very words, and even the file to download, so that it reads the same after the tales
// or their layout have been changed.
pub data Volume {
  day: Int,
  title: Text,
  flight: Text,
  life: Text,
  laments: List<Lament>,
  file: Text,
}

Volume is Json

pub fn volume_of(journey: Journey, day: Int) -> Volume {
  claim names_only(result.title, []) and names_only(result.file, journey.seen)
  claim names_only(result.flight, journey.seen) and names_only(result.life, journey.seen)

  // Each loss has its own line, and nothing else has one.
  claim result.laments.size == journey.losses.size and every i in 0..journey.losses.size {
    result.laments[i].words == spelled(lament_for(journey, journey.losses[i].village))
  }

  memoir = memoir_of(journey)
  Volume {
    day,
    title: memoir.title,
    flight: paragraph(memoir.flight),
    life: paragraph(memoir.life),
    laments: memoir.laments.map(line => Lament {
      words: line.text(),
      is_nameless: line.place is none,
    }),
    file: memoir.text(),
  }
}

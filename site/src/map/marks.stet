// What's marked on the map. This says what a click can choose there, and paints the villages and
// the sights. air.stet paints the swirls.
import browser
import ../rules/atlas { Sight, Village, home }
import ../rules/flight { Flight }
import ../rules/geometry { Point }
import ../rules/journey { Journey, Prospect }
import ../story/future { future_in }
import ../story/tales { tale_of }
import ./brush { Pen, disc, glow, gold, ink, label, line, paper, placed, polygon, ring, xy }
import ./camera { Area, Camera, Spot }
import ./patch { Patch }
import ./room { patch_of_words, swirl_patch, trimming_patches, village_patches }
import ./sprites

const faded = "#6f6c6b"
const rust = "#9a3420"

// What a click can choose: the village or the thermal that a mark stands for, or neither.
pub type Target = village(Village) | thermal(Point) | open_country(bearing: F64)

// A village or a swirl, as it's painted. A click on its picture or on its words chooses it. Its
// trimmings only show that it's there.
pub data Mark {
  target: Target,
  at: Spot,
  picture: List<Patch>,
  words: List<Patch> = [],
  trimmings: List<Patch> = [],
}

pub fn Mark.shows_in(self, openings: [Area]) -> Bool {
  (@picture + @words + @trimmings).any(patch => openings.any(area => patch.shows_in(area)))
}

pub fn Mark.has_picture_at(self, pixel: Spot) -> Bool { @picture.any(patch => patch.has(pixel)) }

pub fn Mark.has_words_at(self, pixel: Spot) -> Bool { @words.any(patch => patch.has(pixel)) }

// `width_of` measures words in a style, which takes a browser.
pub fn marks_of(camera: Camera, flight: Flight, width_of: fn(Str, Str) -> F64) -> List<Mark> {
  villages = Village.all.map(village => Mark {
    target: :village(village),
    at: camera.show(village.at()),
    picture: village_patches(camera, flight.journey, village),
    words: captions_of(camera, flight.journey, village).map(caption => {
      patch_of_words(caption.at, width_of(caption.words, caption.style()), F64(caption.height))
    }),
  })

  villages + flight.known_thermals().map(thermal => Mark {
    target: :thermal(thermal.at),
    at: camera.show(thermal.at),
    picture: [swirl_patch(camera, thermal)],
    trimmings: trimming_patches(camera, flight, thermal),
  })
}

pub fn mark_places(pen: Pen, camera: Camera, journey: Journey, time: F64) {
  for sight in Sight.all { mark_sight(pen, camera, journey, sight, time) }
  for village in Village.all { mark_village(pen, camera, journey, village, time) }
}

fn mark_sight(pen: Pen, camera: Camera, journey: Journey, sight: Sight, time: F64) {
  at = camera.show(sight.at())
  if journey.has_seen(:sight(sight)) {
    placed(pen, at, 0.0, camera.sprite_size(), () => sprites.sight(pen, sight, time))
    if camera.has_room() {
      label(pen, sight.title, at + xy(0.0, 22.0), "italic 13px", ink)
    }
  } else {
    twinkle = 1.0 + 0.2 * (time * 2.0 + F64(sight.east)).sin()
    placed(pen, at, 0.0, twinkle * camera.sprite_size(), () => sprites.glint(pen))
  }
}

fn mark_village(pen: Pen, camera: Camera, journey: Journey, village: Village, time: F64) {
  (at, size) = (camera.show(village.at()), camera.sprite_size())
  prospect = journey.prospect(village)
  if prospect == :in_reach {
    glow(pen, at, (46.0 + 4.0 * (time * 2.5).sin()) * size, "255 196 64", 0.95)
  }

  is_seen = journey.has_seen(:village(village))
  pen.global_alpha = if prospect == :lost { 0.55 } else { 1.0 }
  placed(pen, at, 0.0, size, () => {
    if is_seen { sprites.village(pen, Int(village)) } else { unseen_village(pen, prospect) }
  })

  pen.global_alpha = 1
  for caption in captions_of(camera, journey, village) {
    if caption.is_name {
      name_village(pen, caption, prospect)
    } else {
      label(pen, caption.words, caption.at, caption.style(), "#7d3018")
    }
  }
}

// A line of words at a village, which is its name, its life or a rumor. `height` is its font's.
pub data Caption { words: Text, at: Spot, height: Int, is_name: Bool = false }

pub fn Caption.style(self) -> Text { "{if @is_name { "bold" } else { "italic" }} {@height}px" }

// Both the painting and the clicks go by this.
pub fn captions_of(camera: Camera, journey: Journey, village: Village) -> List<Caption> {
  size = camera.sprite_size()
  life = future_in(journey, village, journey.glider.tick)

  // She takes off just south of home, so its words go above it.
  rise = 24.0 * size + if camera.has_room() { 26.0 } else { 9.0 }
  var at =
    camera.show(village.at()) + xy(0.0, if village == home { -rise } else { 8.0 + 15.0 * size })
  var captions = List<Caption>()
  if life is not none {
    height = if camera.has_room() { 16 } else { 12 }
    captions.push(Caption { words: village.title, at, height, is_name: true })
    at.y += 17.0
  }

  if camera.has_room() and journey.prospect(village) != :lost {
    captions.push(Caption { words: life?.title else tale_of(village).rumor, at, height: 14 })
  }

  captions
}

fn name_village(pen: Pen, name: Caption, prospect: Prospect) {
  label(pen, name.words, name.at, name.style(), if prospect == :lost { faded } else { ink })
  half = xy(pen.measure_text(name.words).width / 2.0 + 3.0, 0.0)
  if prospect == :lost { line(pen, [name.at - half, name.at + half], ink, 1.0) }
}

// Until she has seen a village, the map only says that there is one.
fn unseen_village(pen: Pen, prospect: Prospect) {
  disc(pen, Spot {}, 13.0, paper)
  ring(pen, Spot {}, 13.0, if prospect == :in_reach { gold } else { faded }, 2.0)
  label(pen, if prospect == :lost { "×" } else { "?" }, xy(0.0, 1.0), "bold 17px", ink)
}

// Pins an hourglass to a village that's slipping away. It stays legible on a phone's whole map.
pub fn warn_of(pen: Pen, camera: Camera, village: Village) {
  size = camera.sprite_size()
  placed(pen, camera.show(village.at()) + xy(17.0, -12.0) * size, 0.0, max(size, 0.75), () => {
    disc(pen, Spot {}, 9.0, paper)
    ring(pen, Spot {}, 9.0, rust, 1.5)
    polygon(pen, [xy(-4.5, -5.5), xy(4.5, -5.5), xy(-4.5, 5.5), xy(4.5, 5.5)], rust)
  })
}

// Rings the village that's open in the notebook.
pub fn point_out(pen: Pen, camera: Camera, village: Village) {
  ring(pen, camera.show(village.at()), 44.0 * camera.sprite_size(), "rgb(255 255 255 / 0.9)", 2.5)
}

// The room that each mark takes on the screen. If you change the size of a picture or of its words,
// change its figures here.
//
// Three things go by that room, and each needs its own measure of it:
// - A click goes by *patches*. They hug the paint, so that a click beside a picture can still go to
//   the words that lie there.
// - A way leaves *gaps*. They're discs that take in all of the paint, so that no line touches it.
// - The view keeps a *margin* from the instruments and the controls. It's one size for every place.
import ../rules/atlas { Village, all_places }
import ../rules/flight { Flight }
import ../rules/journey { Journey }
import ../rules/sky { Thermal }
import ./air { cloud_spot, height_spot }
import ./camera { Area, Camera, Spot }
import ./patch { Patch }

// A picture's figures are in pixels at full size, and shrink or grow with `Camera.sprite_size`.

// The row of houses and the tower of `sprites.village`, without the blank corners beside the tower.
const houses_and_tower: List<Patch> = [
  Patch { middle: Spot { y: 2.0 }, half: Spot { x: 11.0 }, rim: 11.0 },
  Patch { middle: Spot { y: -12.0 }, half: Spot { y: 8.0 }, rim: 5.0 },
]

// The ring of `marks.unseen_village`, to the outside of its line.
const unseen_ring: List<Patch> = [Patch { middle: Spot {}, rim: 14.0 }]

// The tip of a village's tower is this far from its middle. One gap of that size serves every
// place, whether it's a village or a sight, and seen or not.
const place_radius = 25.0

// That's 3 more, so that a tower stands clear of an instrument or a button.
const place_margin = 28.0

// The disc that `air.swirl` sweeps as it turns. It's round, so it serves as its patch and its gap.
const swirl_radius = 15.0

// The outline of `sprites.cloud`, at the 85% at which it's painted. It has no gap, since it gives
// nothing to read.
const cloud = Patch { middle: Spot { x: -1.5, y: -2.0 }, half: Spot { x: 10.0, y: 1.5 }, rim: 9.5 }

// Words don't shrink with the pictures, so the rest are in pixels on the screen.

// The slip that `brush.tag` writes a thermal's height on is 14 high, and as wide as its figures.
// Its patch is 42 wide, which suits a short one.
const slip = Patch { middle: Spot {}, half: Spot { x: 14.0 }, rim: 7.0 }

// Its gap is three discs in a row, 50 wide in all, which covers the longest.
const slip_disc_radius = 10.0
const slip_disc_spacing = 15.0

// A line of words is measured as it's written. The rim takes in the line through a lost name, and
// the space between a name and the life below it.
const words_rim = 4.0

// Its core stops this far inside the font's height, so the rim ends a pixel outside it.
const words_inset = 3.0

// What a place's words need below its own margin. That's for a name and a life, or in a view with
// no room for those, a small name alone.
const two_lines_margin = 22.0
const name_margin = 8.0

// Patches, for clicks.

pub fn village_patches(camera: Camera, journey: Journey, village: Village) -> List<Patch> {
  parts = if journey.has_seen(:village(village)) { houses_and_tower } else { unseen_ring }
  parts.map(part => part.placed(camera.show(village.at()), camera.sprite_size()))
}

pub fn patch_of_words(middle: Spot, width: F64, height: F64) -> Patch {
  Patch { middle, half: Spot { x: width / 2.0, y: height / 2.0 - words_inset }, rim: words_rim }
}

pub fn swirl_patch(camera: Camera, thermal: Thermal) -> Patch {
  Patch { middle: camera.show(thermal.at), rim: swirl_radius * camera.sprite_size() }
}

// A swirl's cloud and its height, if it has them.
pub fn trimming_patches(camera: Camera, flight: Flight, thermal: Thermal) -> List<Patch> {
  var patches = List<Patch>()
  if flight.day.clouds.has(thermal.at) {
    patches.push(cloud.placed(cloud_spot(camera, thermal), camera.sprite_size()))
  }

  if camera.has_room() { patches.push(slip.placed(height_spot(camera, thermal), 1.0)) }
  patches
}

// Gaps, for ways.

// A part of the screen that no way is drawn in.
pub data Gap { middle: Spot, radius: F64 }

// Each gap is `spare` pixels wider in radius than what it takes in.
pub fn gaps_in(camera: Camera, flight: Flight, spare: F64) -> List<Gap> {
  // On a phone's whole map the gaps would leave no line, so there it mostly runs under the marks.
  (size, widest) = (camera.sprite_size(), 3.5 * camera.scale)
  round_place = min(place_radius * size + spare, widest)
  round_swirl = min(swirl_radius * size + spare, widest)
  var gaps = all_places().map(place => Gap { middle: camera.show(place.at()), radius: round_place })
  for thermal in flight.known_thermals() {
    gaps.push(Gap { middle: camera.show(thermal.at), radius: round_swirl })
    if not camera.has_room() { continue }
    for aside in [-slip_disc_spacing, 0.0, slip_disc_spacing] {
      middle = height_spot(camera, thermal) + Spot { x: aside }
      gaps.push(Gap { middle, radius: slip_disc_radius + spare })
    }
  }

  gaps
}

// The margin, for the view.

// Where a place's middle can be, for its picture and the words below it to stay inside an area.
pub fn within_margins(camera: Camera, area: Area) -> Area {
  picture = Spot { x: place_margin, y: place_margin } * camera.sprite_size()
  words = Spot { y: if camera.has_room() { two_lines_margin } else { name_margin } }
  Area { from: area.from + picture, to: area.to - picture - words }
}

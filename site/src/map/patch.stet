// The shape that a click goes by. room.stet gives each mark its patches.
import ./camera { Area, Spot }

// A patch is only roughly the shape of what's painted, so this many pixels of its rim may be blank.
const fringe = 3.0

// A box with round corners. Its core reaches `half` to each side of `middle`, and it takes in all
// that's within `rim` pixels of the core.
pub data Patch { middle: Spot, half: Spot = Spot {}, rim: F64 }

// Moves and scales a patch just as `placed` does a picture.
pub fn Patch.placed(self, at: Spot, scale: F64) -> Patch {
  Patch { middle: at + @middle * scale, half: @half * scale, rim: @rim * scale }
}

pub fn Patch.has(self, pixel: Spot) -> Bool {
  @distance_to(Area { from: pixel, to: pixel }) <= @rim
}

pub fn Patch.shows_in(self, area: Area) -> Bool { @distance_to(area) <= max(@rim - fringe, 0.0) }

// It's measured from the core.
fn Patch.distance_to(self, area: Area) -> F64 {
  (before, past) = (area.from - (@middle + @half), @middle - @half - area.to)
  max(max(before.x, past.x), 0.0).hypot(max(max(before.y, past.y), 0.0))
}

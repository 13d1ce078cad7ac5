// The room that something takes up on the screen.
import ./camera { Spot }

// A box with round corners. Its core reaches `half` to each side of `middle`, and it takes in all
// that's within `rim` pixels of the core.
pub data Patch { middle: Spot, half: Spot = Spot {}, rim: F64 }

// Moves and scales a patch just as `placed` does a picture.
pub fn Patch.placed(self, at: Spot, scale: F64) -> Patch {
  Patch { middle: at + @middle * scale, half: @half * scale, rim: @rim * scale }
}

pub fn Patch.has(self, pixel: Spot) -> Bool {
  apart = pixel - @middle
  max(apart.x.abs() - @half.x, 0.0).hypot(max(apart.y.abs() - @half.y, 0.0)) <= @rim
}

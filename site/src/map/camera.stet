// Which part of the country is on the screen.
import ../rules/atlas { map_height, map_width }
import ../rules/geometry { Point, kilometer }
import ../rules/glide { cruising_speed }
import ../rules/sky { Glider, Sky }

// Kilometers of blank paper that may show round the map.
pub const margin = 3.0

// However low she is, the view reaches this many kilometers to each side.
const closest_view = 25.0

// A position on the map in kilometers, or on the screen in pixels.
pub data Spot { x: F64 = 0.0, y: F64 = 0.0 }
pub Spot is vector

pub fn Spot.length(self) -> F64 { @x.hypot(@y) }

pub fn Spot.angle(self) -> F64 { @y.atan2(@x) }

pub fn polar(angle: F64, length: F64) -> Spot { Spot { x: angle.cos(), y: angle.sin() } * length }

// A rectangle of pixels, by its top left and bottom right corners.
pub data Area { from: Spot, to: Spot }

pub fn kilometers(nanometers: Int) -> F64 { F64(nanometers) / F64(kilometer) }

pub fn spot_of(point: Point) -> Spot { Spot { x: kilometers(point.x), y: kilometers(point.y) } }

// The circle that she can still glide to, in kilometers.
pub data Reach { middle: Spot, radius: F64 }

pub fn reach_of(sky: Sky, glider: Glider) -> Reach {
  middle = spot_of(sky.wind.carries(glider.at, glider.height))
  Reach { middle, radius: kilometers(glider.height * cruising_speed) }
}

// `middle` is in kilometers, `size` in pixels, and `scale` in pixels to the kilometer.
pub data Camera { middle: Spot, scale: F64, size: Spot }

pub fn whole_map(size: Spot) -> Camera {
  (width, height) = (F64(map_width), F64(map_height))
  scale = min(size.x / (width + 2.0 * margin), size.y / (height + 2.0 * margin))
  Camera { middle: Spot { x: width, y: height } / 2.0, scale, size }
}

// Frames all that she can reach, so the view widens as she climbs.
pub fn framing(reach: Reach, size: Spot) -> Camera {
  scale = min(size.x, size.y) / 2.0 / max(reach.radius * 1.12, closest_view)
  half = size / 2.0 / scale
  x = keep_on_map(reach.middle.x, half.x, F64(map_width))
  y = keep_on_map(reach.middle.y, half.y, F64(map_height))
  Camera { middle: Spot { x, y }, scale, size }
}

fn keep_on_map(middle: F64, half_view: F64, length: F64) -> F64 {
  inset = min(half_view - margin, length / 2.0)
  middle.clamp(inset, length - inset)
}

// Moves toward another view, by a part of the difference.
pub fn Camera.eased_to(self, goal: Camera, part: F64) -> Camera {
  Camera {
    middle: @middle + (goal.middle - @middle) * part,
    scale: @scale + (goal.scale - @scale) * part,
    size: goal.size,
  }
}

pub fn Camera.pixel(self, spot: Spot) -> Spot { (spot - @middle) * @scale + @size / 2.0 }

pub fn Camera.show(self, point: Point) -> Spot { @pixel(spot_of(point)) }

// Pictures shrink a little as the view widens, so that they don't crowd each other.
pub fn Camera.sprite_size(self) -> F64 { min(0.45 + @scale / 22.0, 1.2) }

// Whether the view is close enough for the smaller labels.
pub fn Camera.has_room(self) -> Bool { @scale > 7.5 }

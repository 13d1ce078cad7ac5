// Directions over the ground, in radians clockwise from east.
import ./atlas { map_height, map_width }
import ./geometry { Point, kilometer }

pub fn bearing_to(from: Point, to: Point) -> F64 { F64(to.y - from.y).atan2(F64(to.x - from.x)) }

// Where a straight line from a point meets the edge of the map.
pub fn edge_along(from: Point, bearing: F64) -> Point {
  (width, height) = (map_width * kilometer, map_height * kilometer)
  (across, down) = (bearing.cos(), bearing.sin())
  length = min(room(from.x, across, width), room(from.y, down, height))
  Point {
    x: (F64(from.x) + across * length).round().to_int_clamped(0, width),
    y: (F64(from.y) + down * length).round().to_int_clamped(0, height),
  }
}

// How far she can go before one coordinate, which changes at this rate, leaves 0 to `limit`.
fn room(coordinate: Int, rate: F64, limit: Int) -> F64 {
  F64(if rate >= 0.0 { limit - coordinate } else { coordinate }) / max(rate.abs(), 1.0e-9)
}

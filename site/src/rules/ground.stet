// Where the land ends and the water begins. Positions here are in kilometers.
import math { pi }
import ./geometry { Point, kilometer }

pub type Ground = field | lake | sea

pub const lake_east = 60.0
pub const lake_south = 61.0

// How far east the shore is, at some distance south.
pub fn coast(south: F64) -> F64 {
  127.5 - 0.08 * south + 3.0 * ((south - 17.0) / 27.0 * pi).cos() + 0.45 * (south * 0.9).sin()
}

// How far the lake's shore is from its middle, in a direction.
pub fn lake_radius(angle: F64) -> F64 {
  6.2 + 2.0 * (2.0 * angle - 0.6).cos() + 0.6 * (3.0 * angle).sin() + 0.3 * (7.0 * angle).sin()
}

pub fn ground_at(point: Point) -> Ground {
  (east, south) = (F64(point.x) / F64(kilometer), F64(point.y) / F64(kilometer))
  (x, y) = (east - lake_east, south - lake_south)
  if east > coast(south) { return :sea }
  if x.hypot(y) < lake_radius(y.atan2(x)) { :lake } else { :field }
}

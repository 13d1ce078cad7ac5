// The country, which is the same on every day: its villages, its sights and its radios.
import ./geometry { Point, kilometer }

// Positions in this file are in kilometers, east and south of the map's top left corner.
pub const map_width = 140
pub const map_height = 80

pub table Village | title: Str       | east: Int | south: Int {
  alder_end       | "Alder End"      | 9         | 36
  weir            | "Weir"           | 30        | 13
  saint_orrin     | "Saint Orrin"    | 35        | 64
  damson          | "Damson"         | 52        | 36
  high_teasel     | "High Teasel"    | 63        | 10
  reedwater       | "Reedwater"      | 70        | 68
  nine_points     | "Nine Points"    | 81        | 39
  honeyford       | "Honeyford"      | 95        | 14
  ochre           | "Ochre"          | 98        | 63
  vesper          | "Vesper"         | 109       | 38
  saltry          | "Saltry"         | 122       | 68
  farthing_light  | "Farthing Light" | 127       | 17
}

pub const home = Village.alder_end

pub table Sight | title: Str           | east: Int | south: Int {
  wedding       | "the wedding"        | 33        | 27
  horses        | "the wild horses"    | 23        | 52
  stones        | "the ring of stones" | 47        | 14
  steeple       | "the drowned church" | 56        | 60
  fire          | "the heath fire"     | 79        | 21
  circus        | "the circus"         | 86        | 52
  whale         | "the whale"          | 131       | 44
}

pub type Place = village(Village) | sight(Sight)

// Someone with a radio, which carries so many kilometers.
pub table Caller | title: Str    | east: Int | south: Int | range: Int {
  mother         | "Mother"      | 9         | 36         | 35
  benedek        | "Old Benedek" | 35        | 42         | 45
  tomas          | "Tomas"       | 58        | 28         | 30
  ilka           | "Ilka"        | 85        | 62         | 33
  stranger       | "a stranger"  | 126       | 42         | 36
}

pub fn point_at(east: Int, south: Int) -> Point {
  Point { x: east * kilometer, y: south * kilometer }
}

pub fn Village.at(self) -> Point { point_at(@east, @south) }

pub fn Sight.at(self) -> Point { point_at(@east, @south) }

pub fn Place.at(self) -> Point {
  match self {
    :village(village) => village.at()
    :sight(sight) => sight.at()
  }
}

pub fn Place.title(self) -> Str {
  match self {
    :village(village) => village.title
    :sight(sight) => sight.title
  }
}

pub fn all_places() -> List<Place> {
  claim every place: Place { result.has(place) }

  Village.all.map(village => Place.village(village)) + Sight.all.map(sight => Place.sight(sight))
}

pub fn Caller.at(self) -> Point { point_at(@east, @south) }

pub fn Caller.is_heard_at(self, point: Point) -> Bool { @at().is_near(point, @range * kilometer) }

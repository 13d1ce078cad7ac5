// The painted country under the glider. It's drawn once, in kilometers.
import browser
import math { tau }
import random { Rng }
import ../rules/atlas { Village, map_height, map_width }
import ../rules/ground { coast, lake_east, lake_radius, lake_south }
import ./brush { Pen, dashed_line, disc, glow, line, new_sheet, polygon, xy }
import ./camera { Spot, polar, spot_of }

const pixels_per_kilometer = 22

const crops: List<Text> = [
  "#dfcb7e", "#c5c77a", "#b2be74", "#e6d694", "#d2ad68", "#a5b872", "#d8c276",
]

const leaves: List<Text> = ["#5f8a58", "#6f9960", "#527d55", "#7ea364"]
const water = "#7fb4bd"

// Each wood is its middle and its radius.
const woods: List<(F64, F64, F64)> = [
  (8.0, 12.0, 9.0), (19.0, 20.0, 5.0), (9.0, 66.0, 9.0), (22.0, 74.0, 6.0), (43.0, 49.0, 5.0),
  (66.0, 30.0, 5.5), (47.0, 74.0, 5.0), (86.0, 74.0, 6.0), (96.0, 28.0, 5.0), (110.0, 7.0, 7.0),
  (108.0, 53.0, 4.5), (72.0, 50.0, 3.5), (39.0, 4.0, 5.0), (85.0, 5.0, 5.0), (109.0, 76.0, 4.0),
]

const rivers: List<List<Spot>> = [
  [xy(24.0, -1.0), xy(31.5, 12.0), xy(41.0, 27.0), xy(45.0, 40.0), xy(53.0, 50.0), xy(58.0, 59.0)],
  [
    xy(64.0, 63.0), xy(76.0, 64.0), xy(90.0, 58.0), xy(102.0, 59.0), xy(113.0, 48.0),
    xy(126.0, 47.0),
  ],
  [xy(74.0, 6.0), xy(86.0, 14.0), xy(96.0, 17.0), xy(110.0, 22.0), xy(129.0, 29.0)],
]

const roads: List<List<Village>> = [
  [:alder_end, :weir, :damson, :high_teasel, :honeyford, :farthing_light, :vesper, :saltry],
  [:alder_end, :saint_orrin, :damson],
  [:honeyford, :nine_points, :reedwater, :ochre, :saltry],
]

const railway: List<Village> = [:damson, :nine_points, :vesper]

pub fn paint_terrain() -> HTMLCanvasElement? {
  pen = try new_sheet(map_width * pixels_per_kilometer, map_height * pixels_per_kilometer)
  pen.scale(pixels_per_kilometer, pixels_per_kilometer)
  var rng = random.new(1)
  paint_meadows(pen, edit rng)
  paint_fields(pen, edit rng)
  for river in rivers { paint_river(pen, meander(river, edit rng)) }
  for (x, y, radius) in woods { paint_wood(pen, xy(x, y), radius, edit rng) }
  for _ in 0..170 {
    paint_wood(pen, anywhere(edit rng), 0.4 + 0.7 * rng.float(), edit rng)
  }

  paint_hills(pen, edit rng)
  paint_roads(pen, edit rng)
  paint_lake(pen)
  paint_sea(pen)
  pen.canvas
}

fn anywhere(edit rng: Rng) -> Spot {
  xy(rng.float() * F64(map_width), rng.float() * F64(map_height))
}

fn paint_meadows(pen: Pen, edit rng: Rng) {
  pen.fill_style = "#c3c884"
  pen.fill_rect(0, 0, map_width, map_height)
  for _ in 0..260 {
    color = if rng.chance(0.55) { "105 155 100" } else { "240 220 155" }
    glow(pen, anywhere(edit rng), 3.0 + 8.0 * rng.float(), color, 0.3)
  }
}

// Farms are blocks of strips, which lie thickest round the villages.
fn paint_fields(pen: Pen, edit rng: Rng) {
  pen.global_alpha = 0.45
  for _ in 0..1100 { paint_farm(pen, anywhere(edit rng), edit rng) }
  pen.global_alpha = 0.8
  for village in Village.all {
    for _ in 0..26 {
      paint_farm(
        pen,
        spot_of(village.at()) + polar(rng.float() * tau, 1.5 + 6.5 * rng.float()),
        edit rng,
      )
    }
  }

  pen.global_alpha = 1
}

fn paint_farm(pen: Pen, at: Spot, edit rng: Rng) {
  // Neighboring farms lie at the same angle, as if they followed the slope.
  angle = (at.x / 17.0).sin() + (at.y / 11.0).cos() * 0.6
  along = polar(angle, 1.4 + 1.6 * rng.float())
  var corner = at - along / 2.0
  for _ in 0..rng.between(2, 5) {
    across = polar(angle + tau / 4.0, 0.35 + 0.6 * rng.float())
    corners = [corner, corner + along, corner + along + across, corner + across, corner]
    polygon(pen, corners, crops[rng.below(crops.size)])
    line(pen, corners, "rgb(96 116 66 / 0.35)", 0.05)
    corner += across
  }
}

// A wandering line that passes near the given spots.
fn meander(spots: [Spot], edit rng: Rng, wildness: F64 = 0.22) -> List<Spot> {
  var path = copy spots
  for _ in 0..3 {
    path = split(path, (a, b) => [
      a,
      (a + b) / 2.0 + sideways(b - a) * (wildness * (2.0 * rng.float() - 1.0)),
    ])
  }

  for _ in 0..2 {
    path = split(path, (a, b) => [a * 0.75 + b * 0.25, a * 0.25 + b * 0.75])
  }

  path.insert(0, spots[0])
  path
}

fn sideways(spot: Spot) -> Spot { xy(-spot.y, spot.x) }

// Replaces each stretch of a path with two spots, and keeps its end.
fn split(path: [Spot], replace_stretch: fn(Spot, Spot) -> [Spot; 2]) -> List<Spot> {
  var spots = List<Spot>()
  for i in 1..path.size { spots.extend(replace_stretch(path[i - 1], path[i])) }
  spots.push(path[path.size - 1])
  spots
}

fn paint_river(pen: Pen, course: [Spot]) {
  line(pen, course, "rgb(130 170 110 / 0.5)", 2.0)
  line(pen, course, "#5f96a3", 0.52)
  line(pen, course, water, 0.38)
}

fn paint_wood(pen: Pen, middle: Spot, radius: F64, edit rng: Rng) {
  var trees = List.filled_by((radius * radius * 10.0).to_int_clamped(0, 1000), _ => {
    angle = rng.float() * tau
    edge = radius * (0.8 + 0.2 * (3.0 * angle + middle.x).sin() + 0.12 * (5.0 * angle).cos())
    middle + polar(angle, edge * rng.float().sqrt() + 0.4 * rng.normal())
  })

  trees.sort_with((a, b) => a.y < b.y)
  for tree in trees {
    size = 0.2 + 0.17 * rng.float()
    disc(pen, tree + xy(0.14, 0.14), size, "rgb(45 70 50 / 0.3)")
    disc(pen, tree, size, leaves[rng.below(leaves.size)])
  }
}

fn paint_hills(pen: Pen, edit rng: Rng) {
  var peaks =
    List.filled_by(70, _ => xy(50.0 + 28.0 * rng.float(), 1.5 + 15.0 * rng.float() * rng.float()))
  peaks.retain(peak => (peak - spot_of(Village.high_teasel.at())).length() > 3.5)
  peaks.sort_with((a, b) => a.y < b.y)
  for foot in peaks {
    size = 1.1 + 1.2 * rng.float()
    top = foot + xy(0.0, -size)
    (left, right) = (foot + xy(-size * 1.15, 0.0), foot + xy(size * 1.15, 0.0))
    polygon(pen, [left, top, right, foot + xy(0.3, 0.3)], "#cfc49a")
    polygon(pen, [top, right, foot + xy(0.3, 0.3), foot + xy(-0.1, -size * 0.45)], "#979a78")
    line(pen, [left, top, right], "rgb(80 80 60 / 0.6)", 0.07)
  }
}

fn paint_roads(pen: Pen, edit rng: Rng) {
  for road in roads {
    for i in 1..road.size {
      path = meander([spot_of(road[i - 1].at()), spot_of(road[i].at())], edit rng, wildness: 0.1)
      line(pen, path, "rgb(130 105 65 / 0.45)", 0.26)
      line(pen, path, "#f1e4bd", 0.15)
    }
  }

  rails = meander(railway.map(village => spot_of(village.at())), edit rng, wildness: 0.04)
  line(pen, rails, "#6a6254", 0.2)
  dashed_line(pen, rails, "#f1e4bd", 0.09, [0.6, 0.7])
}

fn paint_lake(pen: Pen) {
  shore =
    List.filled_by(91, i => F64(i) / 90.0 * tau).map(angle => polar(angle, lake_radius(angle)))
  middle = xy(lake_east, lake_south)
  line(pen, shore.map(spot => middle + spot), "#dcd5a4", 0.7)
  polygon(pen, shore.map(spot => middle + spot), "#93c2c3")
  for depth in [0.88, 0.7, 0.45] {
    polygon(pen, shore.map(spot => middle + spot * depth), "rgb(80 145 165 / 0.22)")
  }
}

fn paint_sea(pen: Pen) {
  line(pen, shoreline(0.0), "#efe0ae", 1.5)
  polygon(pen, sea_beyond(0.0), "#9bc9c7")
  for offshore in [0.8, 2.0, 3.8, 6.5, 10.0] {
    polygon(pen, sea_beyond(offshore), "rgb(60 125 155 / 0.17)")
    line(pen, shoreline(offshore), "rgb(255 255 255 / 0.22)", 0.07)
  }
}

fn sea_beyond(offshore: F64) -> List<Spot> {
  shoreline(offshore) + [xy(150.0, 81.0), xy(150.0, -1.0)]
}

fn shoreline(offshore: F64) -> List<Spot> {
  List
    .filled_by(map_height * 2 + 5, i => F64(i) / 2.0 - 1.0)
    .map(south => xy(coast(south) + offshore, south))
}

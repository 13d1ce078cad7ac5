// Keeps the places that matter to her in the part of the canvas that nothing lies over.
import ../rules/atlas { Place, all_places, map_height, map_width }
import ../rules/journey { sight_range }
import ../rules/sky { Glider, Sky }
import ./camera { Area, Camera, Spot, framing, margin, reach_of, spot_of, whole_map }
import ./room { within_margins }

// The fewest pixels to a kilometer. Only a window that's too small to fly in would ask for less.
const least_scale = 0.5

// The canvas, and the part of it that's clear of the instruments and the controls.
pub data Screen { size: Spot, clearing: Area }

// A spot on the map, and where it has to show.
data Pin { spot: Spot, within: Area }

// Her glide circle is on the canvas. She's in the clearing, and so is every village in reach and
// every place within sight.
pub fn near_view(sky: Sky, glider: Glider, screen: Screen) -> Camera {
  reach = reach_of(sky, glider)
  corner = Spot { x: reach.radius, y: reach.radius }
  places = all_places().filter(place => matters(sky, glider, place))
  marks = places.map(place => spot_of(place.at())) + [spot_of(glider.at)]
  uncover(framing(reach, screen.size), screen, marks, [
    on_map(reach.middle - corner),
    on_map(reach.middle + corner),
  ])
}

// The country is on the canvas. Every place is in the clearing, so the view needn't follow her.
pub fn whole_view(screen: Screen) -> Camera {
  marks = all_places().map(place => spot_of(place.at()))
  paper = Spot { x: margin, y: margin }
  uncover(whole_map(screen.size), screen, marks, [Spot {} - paper, far_corner + paper])
}

fn matters(sky: Sky, glider: Glider, place: Place) -> Bool {
  glider.at.is_near(place.at(), sight_range(glider.height))
    or (place is :village(_) and sky.is_in_reach(glider, place.at()))
}

const far_corner = Spot { x: F64(map_width), y: F64(map_height) }

fn on_map(spot: Spot) -> Spot { nearest_between(spot, Spot {}, far_corner) }

fn nearest_between(spot: Spot, low: Spot, high: Spot) -> Spot {
  Spot { x: max(low.x, min(spot.x, high.x)), y: max(low.y, min(spot.y, high.y)) }
}

// Widens and moves a view no further than it takes to have the marks in the clearing, and the
// corners still on the canvas.
fn uncover(camera: Camera, screen: Screen, marks: [Spot], corners: [Spot]) -> Camera {
  // Widening only makes the marks smaller, so these margins will still be enough.
  clearing = within_margins(camera, screen.clearing)
  pins = marks.map(spot => Pin { spot, within: clearing })
    + corners.map(spot => Pin { spot, within: Area { from: Spot {}, to: screen.size } })

  scale = max(min(camera.scale, closest_scale(pins)), least_scale)

  // At that scale some middle suits every pin, so moving to suit one never upsets an earlier one.
  var middle = camera.middle
  for pin in pins {
    centered = pin.spot + screen.size / 2.0 / scale
    middle =
      nearest_between(middle, centered - pin.within.to / scale, centered - pin.within.from / scale)
  }

  Camera { middle, scale, size: screen.size }
}

// The largest scale at which no two pins are too far apart for their areas.
fn closest_scale(pins: [Pin]) -> F64 {
  var scale = F64.max_value()
  for first in pins {
    for second in pins {
      (apart, room) = (second.spot - first.spot, second.within.to - first.within.from)
      if apart.x > 0.0 { scale = min(scale, room.x / apart.x) }
      if apart.y > 0.0 { scale = min(scale, room.y / apart.y) }
    }
  }

  scale
}

// The parts of a canvas that none of the covers lies over.
pub fn openings(size: Spot, covers: [Area]) -> List<Area> {
  var areas: List<Area> = [Area { from: Spot {}, to: size }]
  for cover in covers { areas = areas.flat_map(area => without(area, cover)) }
  areas
}

// What's left of an area above a cover, below it, and to each side.
fn without(area: Area, cover: Area) -> List<Area> {
  near = nearest_between(cover.from, area.from, area.to)
  far = nearest_between(cover.to, area.from, area.to)
  if near.x >= far.x or near.y >= far.y { return [area] }
  [
    Area { from: area.from, to: Spot { x: area.to.x, y: near.y } },
    Area { from: Spot { x: area.from.x, y: far.y }, to: area.to },
    Area { from: Spot { x: area.from.x, y: near.y }, to: Spot { x: near.x, y: far.y } },
    Area { from: Spot { x: far.x, y: near.y }, to: Spot { x: area.to.x, y: far.y } },
  ].filter(part => part.from.x < part.to.x and part.from.y < part.to.y)
}

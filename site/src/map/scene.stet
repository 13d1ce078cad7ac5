// Paints one frame of the map, from the ground up.
import browser
import math { tau }
import ../rules/atlas { Village, map_height, map_width }
import ../rules/flight { Flight }
import ../rules/outlook { Standing }
import ../rules/ticks { tick_at }
import ./air { Pose }
import ./brush { Pen, dashed_line, gold, line, paper, ring, xy }
import ./camera { Camera, Spot, reach_of }
import ./haze { clear_haze, new_haze }
import ./marks
import ./terrain { paint_terrain }
import ./ways { draw_ways }

// What the picture keeps from one frame to the next. `time` is in seconds.
pub type Scene { land: HTMLCanvasElement, veil: Pen, pose: Pose = Pose {}, time: F64 = 0.0 }

pub fn new_scene() -> Scene? { Scene { land: try paint_terrain(), veil: try new_haze() } }

pub fn Scene.animate(edit self, flight: Flight, seconds: F64) {
  @time += seconds
  @pose.follow(flight, seconds)
  clear_haze(@veil, flight.glider())
}

pub fn Scene.paint(
  self,
  pen: Pen,
  camera: Camera,
  flight: Flight,
  standings: [Standing],
  opened: Village?,
) {
  pen.image_smoothing_quality = :medium
  spread(pen, camera, @land)
  spread(pen, camera, @veil.canvas)
  tint_by_hour(pen, camera, flight.glider().tick)
  if flight.glider().is_flying() {
    shade_reach(pen, camera, flight)
    air.draw_wind(pen, camera.size, flight.day.sky.wind, @time)
  }

  // The storks go under all that she has to read.
  air.draw_storks(pen, camera, flight, @pose, @time)
  if flight.glider().is_flying() { rim_reach(pen, camera, flight) }
  frame(pen, camera)
  if opened is some(village) { marks.point_out(pen, camera, village) }
  air.draw_route(pen, camera, flight)
  draw_ways(pen, camera, flight, standings, opened)
  if flight.glider().is_flying() { air.draw_thermals(pen, camera, flight, @time) }
  marks.mark_places(pen, camera, flight.journey, @time)
  for standing in standings {
    if standing.is_slipping { marks.warn_of(pen, camera, standing.village) }
  }

  air.draw_glider(pen, camera, flight, @pose)
}

// Stretches a sheet over the whole country.
fn spread(pen: Pen, camera: Camera, sheet: HTMLCanvasElement) {
  corner = camera.pixel(Spot {})
  pen.draw_image(
    sheet,
    corner.x,
    corner.y,
    F64(map_width) * camera.scale,
    F64(map_height) * camera.scale,
  )
}

// Covers all that's outside the country with paper, and rules a border that changes every 10 km.
fn frame(pen: Pen, camera: Camera) {
  near = camera.pixel(Spot {})
  far = camera.pixel(xy(F64(map_width), F64(map_height)))
  pen.begin_path()
  pen.rect(near.x, near.y, far.x - near.x, far.y - near.y)
  pen.rect(-9000, -9000, 20000, 20000)
  pen.fill_style = paper
  pen.fill(fill_rule: :evenodd)

  border = [near, xy(far.x, near.y), far, xy(near.x, far.y), near]
  line(pen, border, "#6b6459", 5.0)
  dashed_line(pen, border, paper, 2.5, [10.0 * camera.scale])
}

// The light reddens as the afternoon wears on.
fn tint_by_hour(pen: Pen, camera: Camera, tick: Int) {
  (from, to) = (tick_at(16, 0), tick_at(19, 30))
  evening = (F64(tick - from) / F64(to - from)).clamp(0.0, 1.0)
  pen.fill_style = "rgb(236 116 72 / {0.26 * evening})"
  pen.fill_rect(0, 0, camera.size.x, camera.size.y)
}

// What she can still reach lies in sunlight, and the rest in shadow.
fn shade_reach(pen: Pen, camera: Camera, flight: Flight) {
  reach = reach_of(flight.day.sky, flight.glider())
  (middle, radius) = (camera.pixel(reach.middle), reach.radius * camera.scale)
  pen.begin_path()
  pen.arc(middle.x, middle.y, radius, 0, tau)
  pen.fill_style = "rgb(255 215 120 / 0.08)"
  pen.fill()
  pen.rect(0, 0, camera.size.x, camera.size.y)
  pen.fill_style = "rgb(166 190 226)"
  pen.global_composite_operation = :multiply
  pen.fill(fill_rule: :evenodd)
  pen.global_composite_operation = :source_over
}

fn rim_reach(pen: Pen, camera: Camera, flight: Flight) {
  reach = reach_of(flight.day.sky, flight.glider())
  (middle, radius) = (camera.pixel(reach.middle), reach.radius * camera.scale)
  ring(pen, middle, radius, "rgb(255 226 150 / 0.35)", 7.0)
  ring(pen, middle, radius, gold, 1.75)
}

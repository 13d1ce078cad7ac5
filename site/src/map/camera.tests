import ../rules/atlas { point_at }
import ../rules/glide { Wind }
import ../rules/journey { sight_range }

test "the circle that's drawn holds just the points that are in reach" (
  wind: Wind,
  east: u8,
  south: u8,
) {
  sky = Sky { wind, thermals: [] }
  glider = Glider { at: point_at(20, 20), height: 707 }
  point = point_at(east % 45, south % 45)
  reach = reach_of(sky, glider)
  beyond = (spot_of(point) - reach.middle).length() - reach.radius
  expect beyond.abs() < 1.0e-9 or sky.is_in_reach(glider, point) == (beyond < 0.0)
}

test "whatever she can see is on the screen" {
  size = each(Spot { x: 1100.0, y: 800.0 }, Spot { x: 390.0, y: 480.0 })
  glider = Glider { at: point_at(each(0, 70, 140), each(0, 40, 80)), height: each(0, 600, 1150) }
  camera = framing(reach_of(Sky { wind: Wind { x: 750, y: -600 }, thermals: [] }, glider), size)
  edge =
    spot_of(glider.at) + polar(F64(each(0..4)) * 1.5708, kilometers(sight_range(glider.height)))
  pixel = camera.pixel(Spot { x: edge.x.clamp(0.0, 140.0), y: edge.y.clamp(0.0, 80.0) })
  expect 0.0 <= pixel.x <= size.x and 0.0 <= pixel.y <= size.y
}

test "the whole map fits the screen, with its margin" {
  camera = whole_map(Spot { x: 1460.0, y: 1000.0 })
  expect camera.show(point_at(0, 0)) == Spot { x: 30.0, y: 100.0 }
  expect camera.show(point_at(140, 80)) == Spot { x: 1430.0, y: 900.0 }
}

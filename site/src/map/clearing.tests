import ../rules/atlas { point_at }
import ../rules/glide { Wind }

// Bars along the top, the right and the bottom leave a clearing of at least 120 pixels each way.
fn screen_of(across: u16, down: u16, bars: (u8, u8, u8)) -> Screen {
  from = Spot { y: F64(bars.0) }
  to = from + Spot { x: 120.0 + F64(across % 2000), y: 120.0 + F64(down % 1200) }
  Screen { size: to + Spot { x: F64(bars.1), y: F64(bars.2) }, clearing: Area { from, to } }
}

fn is_inside(pixel: Spot, area: Area, inset: F64) -> Bool {
  area.from.x + inset <= pixel.x <= area.to.x - inset
    and area.from.y + inset <= pixel.y <= area.to.y - inset
}

test "whatever lies over the map, she and her places are clear, and her circle is on the canvas" (
  across: u16,
  down: u16,
  bars: (u8, u8, u8),
  wind: Wind,
  east: u8,
  south: u8,
  height: u16,
) {
  screen = screen_of(across, down, bars)
  sky = Sky { wind, thermals: [] }
  glider = Glider { at: point_at(east % 141, south % 81), height: 1150 - height % 1151 }
  camera = near_view(sky, glider, screen)
  mark = 25.0 * camera.sprite_size()
  expect is_inside(camera.show(glider.at), screen.clearing, mark)
  for place in all_places() {
    distance = (spot_of(place.at()) - spot_of(glider.at)).length()
    if distance <= 6.0 + 0.008 * F64(glider.height)
        or (place is :village(_) and sky.is_in_reach(glider, place.at())) {
      expect is_inside(camera.show(place.at()), screen.clearing, mark)
    }
  }

  for x in 0..=140 by 5 {
    for y in 0..=80 by 5 {
      if sky.is_in_reach(glider, point_at(x, y)) {
        expect is_inside(
          camera.show(point_at(x, y)),
          Area { from: Spot {}, to: screen.size },
          -0.01,
        )
      }
    }
  }
}

test "whatever lies over the whole map, every place is clear" (
  across: u16,
  down: u16,
  bars: (u8, u8, u8),
) {
  screen = screen_of(across, down, bars)
  camera = whole_view(screen)
  for place in all_places() {
    expect is_inside(camera.show(place.at()), screen.clearing, 25.0 * camera.sprite_size())
  }
}

test "a view that hides nothing is left as it is" {
  screen = screen_of(880, 512, (68, 0, 100))
  sky = Sky { wind: Wind { x: 700 }, thermals: [] }
  glider = Glider { at: point_at(55, 30), height: 500 }
  expect near_view(sky, glider, screen) == framing(reach_of(sky, glider), screen.size)
}

test "a window with no clearing at all still has a view" {
  screen = Screen { size: Spot { x: 1.0, y: 1.0 }, clearing: Area { from: Spot {}, to: Spot {} } }
  camera = whole_view(screen)
  expect camera.scale > 0.0 and camera.middle.length() < 1000.0
}

test "a pixel is in an opening just when it's on the canvas and under no cover" (
  boxes: List<(u8, u8, u8, u8)>,
) {
  covers = boxes.map(((x, y, across, down)) => {
    from = Spot { x: F64(x % 24) - 4.0, y: F64(y % 24) - 4.0 }
    Area { from, to: from + Spot { x: F64(across % 16), y: F64(down % 16) } }
  })

  open = openings(Spot { x: 16.0, y: 12.0 }, covers)
  for x in -2..18 {
    for y in -2..14 {
      pixel = Spot { x: F64(x) + 0.5, y: F64(y) + 0.5 }
      is_open = 0 <= x < 16 and 0 <= y < 12 and not covers.any(it => is_inside(pixel, it, 0.0))
      expect open.any(it => is_inside(pixel, it, 0.0)) == is_open
    }
  }
}

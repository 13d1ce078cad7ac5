// Works out where things should be on the page's canvas. Its figures are its own, and not the
// map's.
import test_tabs { BoundingBox, BrowserTab, css, wait }
import ../map/brush { xy }
import ../map/camera { Area, Camera, Spot }
import ../map/clearing { Screen, near_view, whole_view }
import ../rules/flight { Flight }
import ../rules/sky { Glider, Sky }
import ../story/figures { clock }
import ./flights { following_until }
import ./page { color_of, height, on_whole_map, open_day, wait_until }

// Follows the storks until a tick and pauses, both on the page and in a flight to compare it with.
pub fn paused_at(day: Int, tick: Int, across: Int, down: Int) -> (BrowserTab, Flight) {
  var flight = following_until(day, tick)

  tab = open_day(day)
  tab.resize(across, down)
  tab.click("Take off")
  tab.click("Hurry")
  wait_until(tab, clock(tick))
  tab.click("Pause")
  wait(3s)
  expect height(tab) == flight.glider().height
  (tab, flight)
}

// The canvas, and all that lies over it. The canvas starts at the window's corner.
pub data Layout { screen: Screen, covers: List<BoundingBox> }

pub fn layout_of(tab: BrowserTab) -> Layout {
  canvas = tab.bounding_box(css("canvas"))
  covers = css(".instruments, #situation, .stage button")
  gap = tab.bounding_box(css("#clearing"))
  clearing = Area {
    from: Spot { x: gap.x, y: gap.y },
    to: Spot { x: gap.x + gap.width, y: gap.y + gap.height },
  }

  Layout {
    screen: Screen { size: Spot { x: canvas.width, y: canvas.height }, clearing },
    covers: if tab.is_visible(covers) { tab.bounding_boxes(covers) } else { [] },
  }
}

pub fn settled_view(layout: Layout, sky: Sky, glider: Glider, shows_whole_map: Bool) -> Camera {
  if shows_whole_map { whole_view(layout.screen) } else { near_view(sky, glider, layout.screen) }
}

// No mark reaches further than a village's tower, which is 25 pixels at full size.
pub fn is_clear(layout: Layout, camera: Camera, at: Spot) -> Bool {
  radius = 25.0 * camera.sprite_size()
  mark = BoundingBox {
    x: at.x - radius,
    y: at.y - radius,
    width: 2.0 * radius,
    height: 2.0 * radius,
  }

  radius <= at.x <= layout.screen.size.x - radius
    and radius <= at.y <= layout.screen.size.y - radius
    and not layout.covers.any(cover => cover.overlaps(mark))
}

// Whether the red of her track shows at a point of the whole map, in kilometers.
pub fn is_on_track(tab: BrowserTab, east: F64, south: F64) -> Bool {
  [-1.0, 0.0, 1.0].any(aside => {
    color = color_of(tab, on_whole_map(east, south) + xy(aside, 0.0))
    color.r > color.g + 30
  })
}

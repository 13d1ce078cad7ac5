import test_tabs { BoundingBox, BrowserTab, css, wait }
import ../helpers { height, open_page, text_of, wait_until }
import ../rules/atlas { Village }
import ../rules/day { Day, clock, tick_at }
import ../rules/flight { Flight }

with test_tabs

// Follows the storks until a tick and pauses, both on the page and in a flight to compare it with.
fn paused_at(day: Int, tick: Int, across: Int, down: Int) -> (BrowserTab, Flight) {
  var flight = Flight(Day(day))
  for _ in 0..tick { flight.tick() }

  tab = open_page("/?day={day}")
  tab.resize(across, down)
  tab.click("Take off")
  tab.click("Hurry")
  wait_until(tab, clock(tick))
  tab.click("Pause")
  wait(3s)
  expect height(tab) == flight.glider().height
  (tab, flight)
}

// The canvas, and all that lies over it. The canvas starts at the window's corner.
data Layout { size: Spot, covers: List<BoundingBox> }

fn layout_of(tab: BrowserTab) -> Layout {
  canvas = tab.bounding_box(css("canvas"))
  Layout {
    size: Spot { x: canvas.width, y: canvas.height },
    covers: tab.bounding_boxes(css(".instruments, #situation, .stage button")),
  }
}

fn settled_view(layout: Layout, flight: Flight, shows_whole_map: Bool) -> Camera {
  if shows_whole_map { return whole_map(layout.size) }
  framing(reach_of(flight.day.sky, flight.glider()), layout.size)
}

// No mark reaches further than a village's tower, which is 25 pixels at full size.
fn is_clear(layout: Layout, camera: Camera, at: Spot) -> Bool {
  radius = 25.0 * camera.sprite_size()
  mark = BoundingBox {
    x: at.x - radius,
    y: at.y - radius,
    width: 2.0 * radius,
    height: 2.0 * radius,
  }

  radius <= at.x <= layout.size.x - radius
    and radius <= at.y <= layout.size.y - radius
    and not layout.covers.any(cover => cover.overlaps(mark))
}

// Expects a village in reach to be clear and painted there, and returns where that is.
fn find_clear(tab: BrowserTab, flight: Flight, village: Village, shows_whole_map: Bool) -> Spot {
  layout = layout_of(tab)
  camera = settled_view(layout, flight, shows_whole_map)
  at = camera.show(village.at())
  expect is_clear(layout, camera, at)

  size = camera.sprite_size()
  glow = tab.color_at(css("canvas"), at.x - 14.0 * size, at.y - 11.0 * size)
  expect glow.r > glow.b + 70
  at
}

fn click_at(tab: BrowserTab, at: Spot) {
  tab.point_at(css("canvas"), at.x, at.y)
  tab.pointer_down()
  tab.pointer_up()
}

test "on day 77 at 2:40, both villages in reach are clear, and a click lands her in Saint Orrin" {
  set_time_limit(120s)
  (across, down) = each((1384, 800), (360, 700))
  (tab, flight) = paused_at(77, tick_at(14, 40), across, down)
  expect height(tab) == 923
  _ = find_clear(tab, flight, :damson, false)
  click_at(tab, find_clear(tab, flight, :saint_orrin, false))
  tab.click("Pause")
  wait(9s)
  expect text_of(tab, ".memoir h2") == "Tuner of bells" and text_of(tab, "#time") == "3:10 pm"
}

test "on a phone that's on its side, a click makes for either village in reach, in both views" {
  set_time_limit(120s)
  (tab, flight) = paused_at(1, tick_at(15, 0), 740, 360)
  expect height(tab) == 1128
  for shows_whole_map in [false, true] {
    for village in [Village.damson, :saint_orrin] {
      click_at(tab, find_clear(tab, flight, village, shows_whole_map))
      expect tab.has_text(css("[data-village={village.name}]"), "On your way")
      wait(3s)
    }

    tab.click("Whole map")
    wait(3s)
  }
}

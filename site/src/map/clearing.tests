import test_tabs { BrowserTab, css, wait }
import ../helpers/page { choose, click_at, color_of, come_down, height, open_day, text_of }
import ../helpers/screen { Layout, is_clear, layout_of, paused_at, settled_view }
import ../rules/atlas { Village, point_at }
import ../rules/day { Day }
import ../rules/flight { Flight }
import ../rules/glide { Wind }
import ../rules/ticks { tick_at }
import ./brush { xy }

// Bars along the top, the right and the bottom leave a clearing of at least 120 by 120 pixels.
fn screen_of(across: u16, down: u16, bars: (u8, u8, u8)) -> Screen {
  from = Spot { y: F64(bars.0) }
  to = from + Spot { x: 120.0 + F64(across % 2000), y: 120.0 + F64(down % 1200) }
  Screen { size: to + Spot { x: F64(bars.1), y: F64(bars.2) }, clearing: Area { from, to } }
}

fn is_inside(pixel: Spot, area: Area, inset: F64) -> Bool {
  area.from.x + inset <= pixel.x <= area.to.x - inset
    and area.from.y + inset <= pixel.y <= area.to.y - inset
}

test "whatever lies over the map, she and her places are clear, and her circle is on the canvas" (
  across: u16,
  down: u16,
  bars: (u8, u8, u8),
  wind: Wind,
  east: u8,
  south: u8,
  height: u16,
) {
  screen = screen_of(across, down, bars)
  sky = Sky { wind, thermals: [] }
  glider = Glider { at: point_at(east % 141, south % 81), height: 1150 - height % 1151 }
  camera = near_view(sky, glider, screen)
  mark = 25.0 * camera.sprite_size()
  expect is_inside(camera.show(glider.at), screen.clearing, mark)
  for place in all_places() {
    distance = (spot_of(place.at()) - spot_of(glider.at)).length()
    if distance <= 6.0 + 0.008 * F64(glider.height)
        or (place is :village(_) and sky.is_in_reach(glider, place.at())) {
      expect is_inside(camera.show(place.at()), screen.clearing, mark)
    }
  }

  for x in 0..=140 by 5 {
    for y in 0..=80 by 5 {
      if sky.is_in_reach(glider, point_at(x, y)) {
        expect is_inside(
          camera.show(point_at(x, y)),
          Area { from: Spot {}, to: screen.size },
          -0.01,
        )
      }
    }
  }
}

test "whatever lies over the whole map, every place is clear" (
  across: u16,
  down: u16,
  bars: (u8, u8, u8),
) {
  screen = screen_of(across, down, bars)
  camera = whole_view(screen)
  for place in all_places() {
    expect is_inside(camera.show(place.at()), screen.clearing, 25.0 * camera.sprite_size())
  }
}

test "a view that hides nothing is left as it is" {
  screen = screen_of(880, 512, (68, 0, 100))
  sky = Sky { wind: Wind { x: 700 }, thermals: [] }
  glider = Glider { at: point_at(55, 30), height: 500 }
  expect near_view(sky, glider, screen) == framing(reach_of(sky, glider), screen.size)
}

test "a window with no clearing at all still has a view" {
  screen = Screen { size: Spot { x: 1.0, y: 1.0 }, clearing: Area { from: Spot {}, to: Spot {} } }
  camera = whole_view(screen)
  expect camera.scale > 0.0 and camera.middle.length() < 1000.0
}

test "a pixel is in an opening just when it's on the canvas and under no cover" (
  boxes: List<(u8, u8, u8, u8)>,
) {
  covers = boxes.map(((x, y, across, down)) => {
    from = Spot { x: F64(x % 24) - 4.0, y: F64(y % 24) - 4.0 }
    Area { from, to: from + Spot { x: F64(across % 16), y: F64(down % 16) } }
  })

  open = openings(Spot { x: 16.0, y: 12.0 }, covers)
  for x in -2..18 {
    for y in -2..14 {
      pixel = Spot { x: F64(x) + 0.5, y: F64(y) + 0.5 }
      is_open = 0 <= x < 16 and 0 <= y < 12 and not covers.any(it => is_inside(pixel, it, 0.0))
      expect open.any(it => is_inside(pixel, it, 0.0)) == is_open
    }
  }
}

// On the page.

// Expects a village in reach to be clear and painted there, and returns where that is.
fn find_clear(tab: BrowserTab, flight: Flight, village: Village, shows_whole_map: Bool) -> Spot {
  layout = layout_of(tab)
  camera = settled_view(layout, flight.day.sky, flight.glider(), shows_whole_map)
  at = camera.show(village.at())
  expect is_clear(layout, camera, at)

  size = camera.sprite_size()
  glow = color_of(tab, at - xy(14.0, 11.0) * size)
  expect glow.r > glow.b + 70
  at
}

test "on day 77 at 2:40, both villages in reach are clear, and a click lands her in Saint Orrin"
    with test_tabs {
  set_time_limit(120s)
  (across, down) = each((1384, 800), (360, 700))
  (tab, flight) = paused_at(77, tick_at(14, 40), across, down)
  expect height(tab) == 923
  _ = find_clear(tab, flight, :damson, false)
  click_at(tab, find_clear(tab, flight, :saint_orrin, false))
  tab.click("Pause")
  wait(9s)
  expect text_of(tab, ".memoir h2") == "Tuner of bells"
  expect text_of(tab, ".life")
    .starts_with("It was 3:10 pm. They were pouring bronze when I reached Saint Orrin")
}

test "on a phone that's on its side, a click makes for either village in reach, in both views"
    with test_tabs {
  set_time_limit(120s)
  (tab, flight) = paused_at(1, tick_at(15, 0), 740, 360)
  expect height(tab) == 1128
  for shows_whole_map in [false, true] {
    for village in [Village.damson, :saint_orrin] {
      click_at(tab, find_clear(tab, flight, village, shows_whole_map))
      expect tab.has_text(css("[data-village={village.name}]"), "On your way")
      wait(3s)
    }

    tab.click("Whole map")
    wait(3s)
  }
}

// Tries her all over the country, at every sort of height and in the strongest winds.
fn expect_clear_from_anywhere(layout: Layout, shows_whole_map: Bool, heights: [Int]) {
  for wind in [Wind { x: 750, y: -600 }, Wind { x: 750, y: 600 }, Wind { x: 250 }] {
    sky = Sky { wind, thermals: [] }
    for east in 0..=140 by 7 {
      for south in 0..=80 by 8 {
        for meters in heights {
          glider = Glider { at: point_at(east, south), height: meters }
          camera = settled_view(layout, sky, glider, shows_whole_map)
          for place in all_places() {
            distance = (spot_of(place.at()) - spot_of(glider.at)).length()
            is_needed = distance <= 6.0 + 0.008 * F64(meters)
              or (place is :village(_) and sky.is_in_reach(glider, place.at()))
            if is_needed { expect is_clear(layout, camera, camera.show(place.at())) }
          }
        }
      }
    }
  }
}

// The windows are the smallest, and those on each side of the style sheet's breakpoints.
test "in any window, every village in reach and every place within sight is clear" with test_tabs {
  set_time_limit(120s)
  (across, down) = each(
    (320, 568),
    (360, 700),
    (568, 320),
    (760, 320),
    (760, 1024),
    (761, 320),
    (761, 1024),
    (1100, 400),
    (1101, 320),
    (1384, 800),
  )

  tab = open_day(1)
  tab.resize(across, down)
  wait(3s)
  _ = find_clear(tab, Flight(Day(1)), :alder_end, false)

  // The status line takes more room for a thermal than for the storks, and most for a way.
  tab.click("Take off")
  tab.press("p")
  for key in ["f", "t"] {
    tab.press(key)
    layout = layout_of(tab)
    expect_clear_from_anywhere(layout, false, [1, 600, 900, 1150])
    expect_clear_from_anywhere(layout, true, [1150])
  }

  choose(tab, :farthing_light, by: "Fly there")
  expect_clear_from_anywhere(layout_of(tab), false, [600, 1150])
  expect_clear_from_anywhere(layout_of(tab), true, [1150])

  tab.press("p")
  come_down(tab, :in_a_field)
  expect_clear_from_anywhere(layout_of(tab), true, [0])
}

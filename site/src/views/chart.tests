import test_tabs { BrowserTab, css, wait }
import ../helpers/page {
  choose, click_at, click_row, color_of, come_down, height, open_day, text_of,
}
import ../helpers/screen { Layout, is_clear, layout_of, paused_at, settled_view }
import ../map/brush { xy }
import ../map/camera { polar, reach_of, spot_of }
import ../rules/atlas { Village, all_places, point_at }
import ../rules/day { Day, tick_at }
import ../rules/flight { Flight }
import ../rules/glide { Wind }
import ../rules/outlook { outlook_of }
import ../rules/sky { Glider, Sky, Thermal }

with test_tabs

// Expects a village in reach to be clear and painted there, and returns where that is.
fn find_clear(tab: BrowserTab, flight: Flight, village: Village, shows_whole_map: Bool) -> Spot {
  layout = layout_of(tab)
  camera = settled_view(layout, flight.day.sky, flight.glider(), shows_whole_map)
  at = camera.show(village.at())
  expect is_clear(layout, camera, at)

  size = camera.sprite_size()
  glow = color_of(tab, at - xy(14.0, 11.0) * size)
  expect glow.r > glow.b + 70
  at
}

test "on day 77 at 2:40, both villages in reach are clear, and a click lands her in Saint Orrin" {
  set_time_limit(120s)
  (across, down) = each((1384, 800), (360, 700))
  (tab, flight) = paused_at(77, tick_at(14, 40), across, down)
  expect height(tab) == 923
  _ = find_clear(tab, flight, :damson, false)
  click_at(tab, find_clear(tab, flight, :saint_orrin, false))
  tab.click("Pause")
  wait(9s)
  expect text_of(tab, ".memoir h2") == "Tuner of bells"
  expect text_of(tab, ".life")
    .starts_with("It was 3:10 pm. They were pouring bronze when I reached Saint Orrin")
}

test "on a phone that's on its side, a click makes for either village in reach, in both views" {
  set_time_limit(120s)
  (tab, flight) = paused_at(1, tick_at(15, 0), 740, 360)
  expect height(tab) == 1128
  for shows_whole_map in [false, true] {
    for village in [Village.damson, :saint_orrin] {
      click_at(tab, find_clear(tab, flight, village, shows_whole_map))
      expect tab.has_text(css("[data-village={village.name}]"), "On your way")
      wait(3s)
    }

    tab.click("Whole map")
    wait(3s)
  }
}

// Tries her all over the country, at every sort of height and in the strongest winds.
fn expect_clear_from_anywhere(layout: Layout, shows_whole_map: Bool, heights: [Int]) {
  for wind in [Wind { x: 750, y: -600 }, Wind { x: 750, y: 600 }, Wind { x: 250 }] {
    sky = Sky { wind, thermals: [] }
    for east in 0..=140 by 7 {
      for south in 0..=80 by 8 {
        for meters in heights {
          glider = Glider { at: point_at(east, south), height: meters }
          camera = settled_view(layout, sky, glider, shows_whole_map)
          for place in all_places() {
            distance = (spot_of(place.at()) - spot_of(glider.at)).length()
            is_needed = distance <= 6.0 + 0.008 * F64(meters)
              or (place is :village(_) and sky.is_in_reach(glider, place.at()))
            if is_needed { expect is_clear(layout, camera, camera.show(place.at())) }
          }
        }
      }
    }
  }
}

// The windows are the smallest, and those on each side of the style sheet's breakpoints.
test "in any window, every village in reach and every place within sight is clear" {
  set_time_limit(120s)
  (across, down) = each(
    (320, 568),
    (360, 700),
    (568, 320),
    (760, 320),
    (760, 1024),
    (761, 320),
    (761, 1024),
    (1100, 400),
    (1101, 320),
    (1384, 800),
  )

  tab = open_day(1)
  tab.resize(across, down)
  wait(3s)
  _ = find_clear(tab, Flight(Day(1)), :alder_end, false)

  // The status line takes more room for a thermal than for the storks, and most for a way.
  tab.click("Take off")
  tab.press("p")
  for key in ["f", "t"] {
    tab.press(key)
    layout = layout_of(tab)
    expect_clear_from_anywhere(layout, false, [1, 600, 900, 1150])
    expect_clear_from_anywhere(layout, true, [1150])
  }

  choose(tab, :farthing_light, by: "Fly there")
  expect_clear_from_anywhere(layout_of(tab), false, [600, 1150])
  expect_clear_from_anywhere(layout_of(tab), true, [1150])

  tab.press("p")
  come_down(tab, :in_a_field)
  expect_clear_from_anywhere(layout_of(tab), true, [0])
}

// Nothing else that's in the air is as dark as a stork's wing.
fn shows_stork(tab: BrowserTab, at: Spot) -> Bool {
  color = color_of(tab, at)
  max(color.r, max(color.g, color.b)) < 70
}

// Whether a stork shows anywhere in the figures below a thermal.
fn hides_height(tab: BrowserTab, camera: Camera, thermal: Thermal) -> Bool {
  middle = camera.show(thermal.at) + Spot { y: 9.0 + 15.0 * camera.sprite_size() }
  for x in -16..=16 by 2 {
    for y in -4..=4 by 2 {
      if shows_stork(tab, middle + Spot { x: F64(x), y: F64(y) }) { return true }
    }
  }

  false
}

test "on day 1 at 3:20, the storks don't hide the height of the thermal that they're making for" {
  set_time_limit(120s)
  (tab, flight) = paused_at(1, tick_at(15, 20), 1384, 800)
  camera = settled_view(layout_of(tab), flight.day.sky, flight.glider(), false)
  expect not hides_height(tab, camera, flight.lead_of(0) else panic("she has lost the storks"))
}

test "however the storks wheel, none shows on a thermal's height or on the rim of her circle" {
  set_time_limit(120s)
  (minute, across, down, shows_whole_map) =
    each((10, 1384, 800, false), (85, 1384, 800, false), (80, 360, 700, true))
  (tab, flight) = paused_at(1, tick_at(14, minute), across, down)
  if shows_whole_map { tab.click("Whole map") }
  wait(3s)

  camera = settled_view(layout_of(tab), flight.day.sky, flight.glider(), shows_whole_map)
  reach = reach_of(flight.day.sky, flight.glider())
  in_reach =
    flight.known_thermals().filter(it => flight.day.sky.is_in_reach(flight.glider(), it.at))
  for _ in 0..6 {
    wait(750ms)
    if camera.has_room() {
      expect not in_reach.any(thermal => hides_height(tab, camera, thermal))
    }

    for step in 0..126 {
      rim = camera.pixel(reach.middle + polar(F64(step) / 20.0, reach.radius))

      // Damson's name is inked just as dark.
      below = rim - camera.show(Village.damson.at())
      is_on_name = below.x.abs() < 32.0 and 8.0 < below.y < 26.0
      expect is_on_name or not shows_stork(tab, rim)
    }
  }
}

// The least red along a few pixels from the middle of a glide. A way's blue has very little.
fn least_red(tab: BrowserTab, from: Spot, to: Spot) -> Int {
  reds =
    List.filled_by(10, i => color_of(tab, (from + to) / 2.0 + polar((to - from).angle(), F64(i))).r)
  reds.min() else panic("there are ten")
}

test "the map draws her way, and more faintly the opened village's, and both go under the marks" {
  set_time_limit(120s)
  (across, down) = each((1384, 800), (360, 700))
  (tab, flight) = paused_at(1, tick_at(15, 10), across, down)
  tab.click("Whole map")
  choose(tab, :nine_points, by: "Fly there")
  click_row(tab, :weir)
  wait(4s)

  // Each of the two has one climb.
  camera = whole_view(layout_of(tab).screen)
  [hers, opened] = [Village.nine_points, :weir].map(village => {
    way = outlook_of(flight)[Int(village)].way else panic("it has no way")
    (camera.show(way.legs[0].end.at), camera.show(village.at()))
  }) else panic("there are two")

  (bold, faint) = (least_red(tab, hers.0, hers.1), least_red(tab, opened.0, opened.1))
  expect bold < 60 and bold < faint

  // This is the paper of an unseen village's mark, on the side that her way comes in from.
  edge = hers.1 + polar((hers.0 - hers.1).angle(), 8.5 * camera.sprite_size())
  expect color_of(tab, edge).r > 200

  click_row(tab, :weir)
  tab.click("Circle")
  wait(1s)
  expect least_red(tab, hers.0, hers.1) > bold + 40
  expect least_red(tab, opened.0, opened.1) > faint + 15
}

test "a village has an hourglass on the map just while it's slipping away" {
  set_time_limit(120s)
  (tab, _) = paused_at(1, tick_at(15, 10), 1384, 800)
  tab.click("Whole map")
  wait(4s)
  expect Village.all.filter(it => has_hourglass(tab, it)) == [Village.weir, :saint_orrin]

  choose(tab, :weir, by: "Fly there")
  wait(1s)
  expect not has_hourglass(tab, :weir)
}

// Its two bulbs are dark red, with paper beside the waist.
fn has_hourglass(tab: BrowserTab, village: Village) -> Bool {
  camera = whole_view(layout_of(tab).screen)
  middle = camera.show(village.at()) + Spot { x: 17.0, y: -12.0 } * camera.sprite_size()
  color_of(tab, middle + Spot { x: 4.0 }).g > 180 and [-3.0, 3.0].all(y => {
    bulb = color_of(tab, middle + Spot { y })
    bulb.r > bulb.g + 60
  })
}

import test_tabs { BrowserTab, wait }
import ../helpers/page { choose, color_of, on_whole_map, study_map, take_off }
import ../helpers/screen { layout_of, paused_at }
import ../rules/ticks { tick_at }
import ./clearing { whole_view }

with test_tabs

fn glows(tab: BrowserTab, east: F64, south: F64) -> Bool {
  color = color_of(tab, on_whole_map(east, south) - xy(12.0, 8.0))
  color.r > color.b + 110
}

test "a village glows on the map just while it's in reach" {
  tab = take_off()
  study_map(tab)
  expect glows(tab, 9.0, 36.0) and not glows(tab, 52.0, 36.0)
  tab.click("Pause")
  tab.click("Hurry")
  wait(16s)
  expect not glows(tab, 9.0, 36.0) and glows(tab, 52.0, 36.0)
}

// Its two bulbs are dark red, with paper beside the waist.
fn has_hourglass(tab: BrowserTab, village: Village) -> Bool {
  camera = whole_view(layout_of(tab).screen)
  middle = camera.show(village.at()) + Spot { x: 17.0, y: -12.0 } * camera.sprite_size()
  color_of(tab, middle + Spot { x: 4.0 }).g > 180 and [-3.0, 3.0].all(y => {
    bulb = color_of(tab, middle + Spot { y })
    bulb.r > bulb.g + 60
  })
}

test "a village has an hourglass on the map just while it's slipping away" {
  set_time_limit(120s)
  (tab, _) = paused_at(1, tick_at(15, 10), 1384, 800)
  tab.click("Whole map")
  wait(4s)
  expect Village.all.filter(it => has_hourglass(tab, it)) == [Village.weir, :saint_orrin]

  choose(tab, :weir, by: "Fly there")
  wait(1s)
  expect not has_hourglass(tab, :weir)
}

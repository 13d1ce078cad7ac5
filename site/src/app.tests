import test_tabs { BrowserTab, css, wait }
import ./helpers/page { click_at, color_of, on_whole_map, open_day, study_map, take_off, text_of }
import ./map/brush { xy }

with test_tabs

test "nothing happens until she takes off, whatever is clicked or pressed" {
  tab = open_day(1)
  wait(1s)
  click_at(tab, on_whole_map(90.0, 10.0))
  tab.press("c")
  wait(3s)
  expect tab.texts(css(".instruments dd")) == ["600 m", "2:00 pm", "13 km/h from the west"]
  tab.click("Take off")
  expect text_of(tab, "#situation") == "Following the storks to rising air."
}

fn is_sunlit(tab: BrowserTab, east: F64, south: F64) -> Bool {
  color = color_of(tab, on_whole_map(east, south))
  color.r > color.b + 30
}

test "the sunlit circle is what she can glide to, carried downwind" {
  tab = take_off()
  study_map(tab)

  // From (11, 37), 600 ticks take the air to (15.4, 37.6), and her 15 km further.
  expect is_sunlit(tab, 29.4, 37.6) and not is_sunlit(tab, 31.4, 37.6)
  expect is_sunlit(tab, 15.4, 51.6) and not is_sunlit(tab, 15.4, 53.6)
  expect is_sunlit(tab, 15.4, 23.6) and not is_sunlit(tab, 15.4, 21.6)
}

test "the page fits a phone" {
  tab = open_day(1)
  tab.resize(360, 700)
  button = tab.bounding_box("Take off")
  expect button.y + button.height <= 700.0
  tab.click("Take off")
  expect not tab.overflows_horizontally(css("html"))
  expect not tab.overflows_horizontally(css(".instruments"))
  expect tab.bounding_box("Circle").x >= 0.0
}

fn glows(tab: BrowserTab, east: F64, south: F64) -> Bool {
  color = color_of(tab, on_whole_map(east, south) - xy(12.0, 8.0))
  color.r > color.b + 110
}

test "a village glows on the map just while it's in reach" {
  tab = take_off()
  study_map(tab)
  expect glows(tab, 9.0, 36.0) and not glows(tab, 52.0, 36.0)
  tab.click("Pause")
  tab.click("Hurry")
  wait(16s)
  expect not glows(tab, 9.0, 36.0) and glows(tab, 52.0, 36.0)
}

test "no run of clicks, keys and reloads breaks the page" {
  set_time_limit(120s)
  take_off().run_random_steps(40)
}

// Day 11 has as long a forecast as any, "16 km/h from the north-west".
fn flying_in_window(across: Int, down: Int) -> BrowserTab {
  tab = open_day(1)
  tab.resize(across, down)
  tab.visit("/?day=11")
  tab.click("Take off")
  tab
}

// How many pixels of the map show between the instruments and the controls.
fn open_sky(tab: BrowserTab) -> F64 {
  instruments = tab.bounding_box(css(".instruments"))
  tab.bounding_box(css(".controls")).y - (instruments.y + instruments.height)
}

test "a phone on its side leaves room for the map" {
  expect open_sky(flying_in_window(740, 360)) >= 180.0
}

test "in a window of any shape, half the map is clear, and no instrument or button is cut off" {
  set_time_limit(120s)
  tab = flying_in_window(1280, 800)
  for (across, down) in [
    (320, 568), (360, 700), (568, 320), (667, 375), (760, 500), (761, 1024), (844, 390),
    (1101, 700),
  ] {
    tab.resize(across, down)
    map = tab.bounding_box(css("canvas"))
    expect open_sky(tab) >= max(map.height / 2.0, 180.0)
    expect not tab.overflows_horizontally(css("html, .instruments"))
    for box in tab.bounding_boxes(css(".instruments dd, .stage button")) {
      expect map.x <= box.x and box.x + box.width <= map.x + map.width
    }
  }
}

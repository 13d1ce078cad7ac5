import test_tabs { BrowserTab, css, wait }
import ./helpers/page {
  choose, click_at, fly_to_the_end, on_whole_map, open_day, prospect_of, take_off, text_of,
}

with test_tabs

test "nothing happens until she takes off, whatever is clicked or pressed" {
  tab = open_day(1)
  wait(1s)
  click_at(tab, on_whole_map(90.0, 10.0))
  tab.press("c")
  wait(3s)
  expect tab.texts(css(".instruments dd")) == ["600 m", "2:00 pm", "13 km/h from the west"]
  tab.click("Take off")
  expect text_of(tab, "#situation") == "Following the storks to rising air."
}

// README.md gives this flight, so keep the two alike.
test "a first flight, to Damson on day 1, goes as shown even if the pause comes a little late" {
  set_time_limit(120s)
  tab = take_off()
  wait(each(0s, 10s))
  tab.press("p")
  expect text_of(tab, "[data-village=damson] .name") == "Somewhere with orchards"
  expect prospect_of(tab, :damson) == "2 climbs, down at 2:52 pm"
  choose(tab, :damson, by: "Fly there")
  expect text_of(tab, "#situation").ends_with("Down at 2:52 pm.")
  expect fly_to_the_end(tab) == "Grower of plums, 2:52 pm"
  expect text_of(tab, ".life")
    .starts_with("It was 2:52 pm. The pickers were still up their ladders in Damson")
  expect tab.count(css(".memoir li")) == 11
}

test "the page fits a phone" {
  tab = open_day(1)
  tab.resize(360, 700)
  button = tab.bounding_box("Take off")
  expect button.y + button.height <= 700.0
  tab.click("Take off")
  expect not tab.overflows_horizontally(css("html"))
  expect not tab.overflows_horizontally(css(".instruments"))
  expect tab.bounding_box("Circle").x >= 0.0
}

test "no run of clicks, keys and reloads breaks the page" {
  set_time_limit(120s)
  take_off().run_random_steps(40)
}

// Day 11 has as long a forecast as any, "16 km/h from the north-west".
fn flying_in_window(across: Int, down: Int) -> BrowserTab {
  tab = open_day(1)
  tab.resize(across, down)
  tab.visit("/?day=11")
  tab.click("Take off")
  tab
}

// How many pixels of the map show between the instruments and the controls.
fn open_sky(tab: BrowserTab) -> F64 {
  instruments = tab.bounding_box(css(".instruments"))
  tab.bounding_box(css(".controls")).y - (instruments.y + instruments.height)
}

test "a phone on its side leaves room for the map" {
  expect open_sky(flying_in_window(740, 360)) >= 180.0
}

test "in a window of any shape, half the map is clear, and no instrument or button is cut off" {
  set_time_limit(120s)
  tab = flying_in_window(1280, 800)
  for (across, down) in [
    (320, 568), (360, 700), (568, 320), (667, 375), (760, 500), (761, 1024), (844, 390),
    (1101, 700),
  ] {
    tab.resize(across, down)
    map = tab.bounding_box(css("canvas"))
    expect open_sky(tab) >= max(map.height / 2.0, 180.0)
    expect not tab.overflows_horizontally(css("html, .instruments"))
    for box in tab.bounding_boxes(css(".instruments dd, .stage button")) {
      expect map.x <= box.x and box.x + box.width <= map.x + map.width
    }
  }
}

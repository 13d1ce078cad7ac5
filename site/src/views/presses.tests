import test_tabs { BrowserTab, css, wait }
import ../helpers/page {
  choose, click_at, fly_to_the_end, hover_at, middle_of, open_day, paused_at_take_off,
  settled_at_take_off, text_of,
}
import ../map/brush { xy }

with test_tabs

// Whether anything has taken her from the storks, on their way to the first thermal.
fn is_steered(tab: BrowserTab) -> Bool {
  not text_of(tab, "#situation").ends_with("Following the storks to rising air.")
}

fn on_the_radio_bound_for_damson() -> BrowserTab {
  tab = settled_at_take_off()
  choose(tab, :damson)
  tab.click("Radio")
  wait(1s)
  tab
}

test "a double click on Back to the sky leaves her on her way" {
  set_time_limit(120s)
  tab = on_the_radio_bound_for_damson()
  tab.double_click("Back to the sky")
  expect fly_to_the_end(tab) == "Grower of plums, 2:52 pm"
}

test "but a click there a second later is a click on the map" {
  tab = on_the_radio_bound_for_damson()
  click_at(tab, xy(860.0, 590.0), on: "#close-radio")
  expect tab.count(css(".radio")) == 0
  wait(1s)
  click_at(tab, xy(860.0, 590.0))
  expect text_of(tab, "#situation") == "Paused. Pressing on."
}

test "a double click or tap on Fly another day doesn't steer the new flight" {
  set_time_limit(120s)
  tab = paused_at_take_off(1)
  tab.resize(1280, 800)
  choose(tab, :alder_end)
  expect fly_to_the_end(tab) == "Keeper of the shop, 2:06 pm"
  wait(2s)
  if each(false, true) {
    button = middle_of(tab, "Fly another day")
    for _ in 0..2 { click_at(tab, button, on: "main", by_finger: true) }
  } else {
    tab.double_click("Fly another day")
  }

  expect text_of(tab, "#situation") == "Following the storks to rising air."
  wait(500ms)
  tab.press("p")
  choose(tab, :alder_end)
  expect fly_to_the_end(tab).starts_with("Keeper of the shop")
  expect not tab.has_text(css(".memoir"), "meant to land")
}

// At 1384 by 800, each of these is off the map, and has the map to its left or under it.
table Start    | x: F64 | y: F64 | is_on_radio: Bool {
  notebook     | 1004.0 | 600.0  | false
  toggle       | 884.0  | 28.0   | false
  radio_button | 860.0  | 590.0  | true
  beside_radio | 200.0  | 600.0  | true
}

test "after a press anywhere else, the map ignores just those within half a second and 30 pixels" {
  set_time_limit(120s)
  (start, by_finger) = (each(Start.all), each(false, true))
  tab = paused_at_take_off(1)
  tab.set_frame_rate(1)
  for (delay, aside, steers) in [
    (0ms, 20.0, false),
    (490ms, 29.0, false),
    (510ms, 20.0, true),
    (0ms, 31.0, true),
  ] {
    if start.is_on_radio { tab.press("r") }
    wait(1s)
    layer = if start.is_on_radio { "dialog" } else { "main" }
    click_at(tab, xy(start.x, start.y), on: layer, by_finger: by_finger)
    wait(delay)
    click_at(tab, xy(start.x - aside, start.y), by_finger: by_finger)
    expect is_steered(tab) == steers
    tab.press("f")
  }
}

test "a press on a button that's disabled is a first half too" {
  tab = settled_at_take_off()
  choose(tab, :alder_end)
  wait(1s)
  button = tab.bounding_box("On your way")
  click_at(tab, xy(button.x + 2.0, button.y + 15.0), on: "aside")
  click_at(tab, xy(button.x - 27.0, button.y + 15.0))
  expect button.x - 27.0 < 1000.0 and tab.is_disabled("On your way")
}

test "a second half doesn't steer by being dragged, or by being clicked a third time" {
  tab = settled_at_take_off()
  tab.press("up")
  warnings = text_of(tab, ".tally")
  click_at(tab, xy(1004.0, 400.0), on: "aside")
  hover_at(tab, xy(990.0, 400.0))
  tab.pointer_down()
  hover_at(tab, xy(100.0, 400.0))
  tab.pointer_up()
  expect text_of(tab, ".tally") == warnings

  tab.press("f")
  click_at(tab, xy(990.0, 400.0))
  expect not is_steered(tab)
}

test "on an upright tablet, where the map grows under Take off, a double tap only takes off" {
  tab = open_day(1)
  tab.resize(700, 1100)
  wait(1s)
  y = middle_of(tab, "Take off").y
  for _ in 0..2 { click_at(tab, xy(40.0, y), on: "main", by_finger: true) }
  expect tab.bounding_box(css("canvas")).height > y and not is_steered(tab)
}

test "both halves count when the first was on the map" {
  tab = settled_at_take_off()
  for _ in 0..2 {
    click_at(tab, xy(600.0, 500.0))
    expect is_steered(tab)
    tab.press("f")
  }
}

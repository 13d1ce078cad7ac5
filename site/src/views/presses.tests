import test_tabs { BrowserTab, css, wait }
import ../helpers {
  choose, click_window, fly_to_the_end, middle_of, paused_at_take_off, settled_at_take_off, text_of,
}

with test_tabs

fn on_the_radio_bound_for_damson() -> BrowserTab {
  tab = settled_at_take_off()
  choose(tab, "damson")
  tab.click("Radio")
  wait(1s)
  tab
}

test "a double click on Back to the sky leaves her on her way" {
  set_time_limit(120s)
  tab = on_the_radio_bound_for_damson()
  tab.double_click("Back to the sky")
  expect fly_to_the_end(tab) == "Grower of plums, 2:52 pm"
}

test "but a click there a second later is a click on the map" {
  tab = on_the_radio_bound_for_damson()
  click_window(tab, 860.0, 590.0)
  expect tab.count(css(".radio")) == 0
  wait(1s)
  click_window(tab, 860.0, 590.0)
  expect text_of(tab, "#situation") == "Paused. Pressing on."
}

test "a double click or tap on Fly another day doesn't steer the new flight" {
  set_time_limit(120s)
  tab = paused_at_take_off(1)
  tab.resize(1280, 800)
  choose(tab, "alder_end")
  expect fly_to_the_end(tab) == "Keeper of the shop, 2:06 pm"
  wait(2s)
  if each(false, true) {
    (x, y) = middle_of(tab, "Fly another day")
    for _ in 0..2 { click_window(tab, x, y, by_finger: true) }
  } else {
    tab.double_click("Fly another day")
  }

  expect text_of(tab, "#situation") == "Following the storks to rising air."
  wait(500ms)
  for key in ["p", "h"] { tab.press(key) }
  choose(tab, "alder_end")
  expect fly_to_the_end(tab).starts_with("Keeper of the shop")
  expect not tab.has_text(css(".memoir"), "meant to land")
}

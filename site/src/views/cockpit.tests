import test_tabs { BrowserTab, css }
import ../helpers { choose, click_window, fly_to_the_end, middle_of, settled_at_take_off, text_of }

with test_tabs

fn bound_for_damson() -> BrowserTab {
  tab = settled_at_take_off()
  choose(tab, "damson")
  tab
}

test "a click on the clock, the height, the wind or the status line leaves her on her way" {
  set_time_limit(120s)
  tab = bound_for_damson()
  for part in ["#time", "#height", "#wind", "#situation"] {
    (x, y) = middle_of(tab, css(part))
    click_window(tab, x, y)
  }

  expect fly_to_the_end(tab) == "Grower of plums, 2:52 pm"
}

test "the country beside the status line is still the map" {
  tab = bound_for_damson()
  click_window(tab, 150.0, 716.0)
  expect text_of(tab, "#situation") == "Paused. Pressing on."
}

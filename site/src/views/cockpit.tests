import test_tabs { BrowserTab, css, wait }
import ../helpers/page {
  choose, click_at, fly_to_the_end, hover_at, middle_of, paused_at_take_off, settled_at_take_off,
  text_of,
}
import ../map/brush { xy }

with test_tabs

fn bound_for_damson() -> BrowserTab {
  tab = settled_at_take_off()
  choose(tab, :damson)
  tab
}

test "a click on the clock, the height, the wind or the status line leaves her on her way" {
  set_time_limit(120s)
  tab = bound_for_damson()
  for part in ["#time", "#height", "#wind", "#situation"] {
    click_at(tab, middle_of(tab, css(part)), on: part)
  }

  expect fly_to_the_end(tab) == "Grower of plums, 2:52 pm"
}

test "the country beside the status line is still the map" {
  tab = bound_for_damson()
  click_at(tab, xy(150.0, 716.0))
  expect text_of(tab, "#situation") == "Paused. Pressing on."
}

// The windows give the instruments each of their three layouts.
test "no press that starts on the instruments or the status line steers, and one beside them does" {
  set_time_limit(120s)
  (across, down) = each((1384, 800), (844, 390), (360, 700))
  tab = paused_at_take_off(1)
  tab.resize(across, down)
  tab.set_frame_rate(1)
  for panel in [".instruments", "#situation"] {
    // No button would leave her making for this thermal, so a tap that strays onto one shows.
    tab.press("t")
    unsteered = text_of(tab, "#situation")
    wait(1s)
    box = tab.bounding_box(css(panel))
    (right, bottom) = (box.x + box.width, box.y + box.height)
    for (x, y) in [
      (box.x + 2.0, box.y + box.height / 2.0), (right - 2.0, box.y + box.height / 2.0),
      (box.x + box.width / 2.0, box.y + 2.0), (box.x + box.width / 3.0, bottom - 1.0),
    ] {
      for by_finger in [false, true] { click_at(tab, xy(x, y), on: panel, by_finger: by_finger) }
      tab.point_at(css("main"), x, y)
      tab.pointer_down()
      hover_at(tab, xy(150.0, 200.0))
      tab.pointer_up()
      expect text_of(tab, "#situation") == unsteered
    }

    wait(1s)
    beside = if panel == "#situation" { box.y - 2.0 } else { bottom + 2.0 }
    click_at(tab, xy(box.x + 30.0, beside))
    expect text_of(tab, "#situation") != unsteered
    tab.press("f")
  }
}

test "a drag that starts on the map ends when it's let go over the instruments or the status line" {
  (x, panel) = each((600.0, "#time"), (80.0, "#situation"))
  tab = settled_at_take_off()
  hover_at(tab, xy(x, 400.0))
  tab.pointer_down()
  at_first = text_of(tab, ".villages")
  tab.point_at(css(panel), 20.0, 10.0)
  tab.pointer_up()

  // The notebook's warnings follow her bearing.
  as_let_go = text_of(tab, ".villages")
  hover_at(tab, xy(x, 400.0))
  expect as_let_go != at_first and text_of(tab, ".villages") == as_let_go
}

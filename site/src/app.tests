import test_tabs { BrowserTab, css, wait }
import ./helpers/page {
  call_benedek, click_at, click_row, color_of, fly_to_the_end, fly_until, height, hover_at,
  on_whole_map, open_day, paused_at_take_off, prospect_of, study_map, take_off, text_of,
}
import ./map/brush { xy }
import ./rules/day { Day }
import ./story/situation { situation_of }
import ./views/cockpit { commands }

with test_tabs

test "nothing happens until she takes off, whatever is clicked or pressed" {
  tab = open_day(1)
  wait(1s)
  click_at(tab, on_whole_map(90.0, 10.0))
  tab.press("c")
  wait(3s)
  expect tab.texts(css(".instruments dd")) == ["600 m", "2:00 pm", "13 km/h from the west"]
  tab.click("Take off")
  expect text_of(tab, "#situation") == "Following the storks to rising air."
}

test "a minute passes in a second, or four in a hurry, and none in a pause" {
  tab = take_off()
  tab.click("Circle")
  wait(2s)
  expect height(tab) == 540 and text_of(tab, "#time") == "2:02 pm"
  expect text_of(tab, "#situation") == "There's no rising air here, and you're sinking."
  tab.press("h")
  wait(1s)
  expect height(tab) == 420 and text_of(tab, "#time") == "2:06 pm"
  tab.press("p")
  wait(5s)
  expect height(tab) == 420
}

test "she doesn't sink while the tab is hidden" {
  tab = take_off()
  tab.click("Circle")
  wait(1s)
  tab.hide()
  wait(1m)
  tab.show()
  wait(250ms)

  // The hidden minute counts as a quarter of a second, so that's 45 ticks in all.
  expect height(tab) == 555
}

test "following the storks climbs to the top of their thermal" {
  tab = take_off()
  wait(8s)
  expect text_of(tab, "#situation") == "Climbing with the storks, to 1050 m."
  wait(6s)
  expect text_of(tab, "#situation") == "At the top, waiting for the storks to move on."
  expect height(tab) == 1050
}

fn is_sunlit(tab: BrowserTab, east: F64, south: F64) -> Bool {
  color = color_of(tab, on_whole_map(east, south))
  color.r > color.b + 30
}

test "the sunlit circle is what she can glide to, carried downwind" {
  tab = take_off()
  study_map(tab)

  // From (11, 37), 600 ticks take the air to (15.4, 37.6), and her 15 km further.
  expect is_sunlit(tab, 29.4, 37.6) and not is_sunlit(tab, 31.4, 37.6)
  expect is_sunlit(tab, 15.4, 51.6) and not is_sunlit(tab, 15.4, 53.6)
  expect is_sunlit(tab, 15.4, 23.6) and not is_sunlit(tab, 15.4, 21.6)
}

test "a click on the map makes for a thermal, a village or open country" {
  tab = take_off()
  study_map(tab)

  // The thermal is 5,385 m off, at 32.2 m a tick. Home is 2,236 m upwind, at 17.8.
  click_at(tab, on_whole_map(16.0, 39.0))
  expect text_of(tab, "#situation")
    == "Paused. Gliding to a thermal, with 432 m to spare. It rises until 3:50 pm."
  click_at(tab, on_whole_map(9.0, 36.0))
  expect text_of(tab, "#situation")
    == "Paused. Gliding in to land at Alder End, with 474 m to spare."
  click_at(tab, on_whole_map(11.0, 60.0))
  expect text_of(tab, "#situation") == "Paused. Pressing on."
}

fn is_on_track(tab: BrowserTab, east: F64, south: F64) -> Bool {
  [-1.0, 0.0, 1.0].any(aside => {
    color = color_of(tab, on_whole_map(east, south) + xy(aside, 0.0))
    color.r > color.g + 30
  })
}

test "a drag steers her, and stops steering when it's let go" {
  tab = take_off()
  study_map(tab)
  hover_at(tab, on_whole_map(11.0, 20.0))
  tab.pointer_down()
  hover_at(tab, on_whole_map(11.0, 60.0))
  tab.pointer_up()
  hover_at(tab, on_whole_map(30.0, 37.0))
  tab.click("Pause")
  wait(18s)
  expect is_on_track(tab, 11.0, 45.0) and not is_on_track(tab, 11.0, 29.0)
}

test "the page fits a phone" {
  tab = open_day(1)
  tab.resize(360, 700)
  button = tab.bounding_box("Take off")
  expect button.y + button.height <= 700.0
  tab.click("Take off")
  expect not tab.overflows_horizontally(css("html"))
  expect not tab.overflows_horizontally(css(".instruments"))
  expect tab.bounding_box("Circle").x >= 0.0
}

test "an arrow key turns her a little at a time" {
  tab = take_off()
  study_map(tab)

  // Eight turns of 0.2 take her from east to just past south.
  for _ in 0..8 { tab.press("right") }
  tab.press("p")
  wait(18s)
  expect is_on_track(tab, 10.8, 45.0)
}

test "the vane points the way that the wind blows" {
  style = open_day(1).attribute(css(".vane"), "style") else ""

  // 1.07 south for 7.37 east is 8.26 degrees.
  expect style.contains("rotate: 8.26")
}

fn glows(tab: BrowserTab, east: F64, south: F64) -> Bool {
  color = color_of(tab, on_whole_map(east, south) - xy(12.0, 8.0))
  color.r > color.b + 110
}

test "a village glows on the map just while it's in reach" {
  tab = take_off()
  study_map(tab)
  expect glows(tab, 9.0, 36.0) and not glows(tab, 52.0, 36.0)
  tab.click("Pause")
  tab.click("Hurry")
  wait(16s)
  expect not glows(tab, 9.0, 36.0) and glows(tab, 52.0, 36.0)
}

test "no run of clicks, keys and reloads breaks the page" {
  set_time_limit(120s)
  take_off().run_random_steps(40)
}

test "once she has chosen a village, nothing that isn't steering changes her course" {
  tab = take_off()
  study_map(tab)

  // A drag that ends while the radio is open mustn't go on steering afterward.
  hover_at(tab, on_whole_map(11.0, 60.0))
  tab.pointer_down()
  tab.press("r")
  tab.pointer_up()
  tab.press("escape")

  // Nor does a press on a village become a drag.
  hover_at(tab, on_whole_map(9.0, 36.0))
  tab.pointer_down()
  hover_at(tab, on_whole_map(30.0, 60.0))
  tab.pointer_up()
  hover_at(tab, on_whole_map(16.0, 39.0))
  click_row(tab, :weir)
  for key in ["m", "p", "r"] { tab.press(key) }
  tab.click("Call Mother")
  tab.press("escape")
  tab.press("h")
  wait(3s)
  expect text_of(tab, ".memoir h2") == "Keeper of the shop"
}

test "a choice that's made during a drag isn't undone by the hand that's still on the map" {
  tab = take_off()
  study_map(tab)
  hover_at(tab, on_whole_map(11.0, 60.0))
  tab.pointer_down()
  tab.press("f")
  hover_at(tab, on_whole_map(11.2, 60.0))
  tab.pointer_up()
  expect text_of(tab, "#situation") == "Paused. Following the storks to rising air."
}

test "a drag that outlasts its flight doesn't steer the next one" {
  set_time_limit(120s)
  tab = take_off()
  tab.click("Hurry")
  wait(1s)
  hover_at(tab, xy(100.0, 200.0))
  tab.pointer_down()
  wait(8s)

  // The new flight has a new canvas, which never hears the button go up.
  tab.press_in("Fly this day again", "enter")
  tab.point_at(css("h1"), 10.0, 10.0)
  tab.pointer_up()
  study_map(tab)
  hover_at(tab, on_whole_map(11.0, 20.0))
  expect text_of(tab, "#situation") == "Paused. Following the storks to rising air."

  // Nor does hovering turn her once she's pressing on, just past south.
  for _ in 0..8 { tab.press("right") }
  hover_at(tab, on_whole_map(11.0, 21.0))
  tab.press("p")
  wait(18s)
  expect is_on_track(tab, 10.8, 45.0)
}

test "holding P a little too long still pauses" {
  tab = take_off()
  tab.key_down("p")
  tab.key_repeat("p")
  tab.key_up("p")
  wait(2s)
  expect height(tab) == 600
}

fn without_warnings(screen: Str) -> List<Text> {
  screen.lines()
    .filter(line => not line.contains("slipping away,"))
    .map(line => line.replace(" Slipping away", "").replace("Slipping away", ""))
}

test "a key that's held does no more than it did as it went down" {
  tab = take_off()
  for command in commands {
    tab.key_down(command.keys)
    at_first = tab.screen()
    tab.key_repeat(command.keys)
    tab.key_up(command.keys)

    // A held arrow goes on turning her, and the notebook's warnings follow the turn.
    if command.id is :turn_left | :turn_right {
      expect without_warnings(tab.screen()) == without_warnings(at_first)
    } else {
      expect tab.screen() == at_first
    }

    tab.press("escape")
  }
}

test "but an arrow that's held goes on turning her" {
  tab = take_off()
  study_map(tab)
  tab.key_down("right")
  for _ in 0..7 { tab.key_repeat("right") }
  tab.key_up("right")
  tab.press("p")
  wait(18s)
  expect is_on_track(tab, 10.8, 45.0)
}

test "a pilot with only a keyboard can make for a thermal, and learn how long it will last" {
  tab = take_off()
  tab.press("t")
  expect text_of(tab, "#situation")
    == "Gliding to a thermal, with 432 m to spare. It rises until 3:50 pm."
}

test "the keys go round just the thermals that can be clicked, whether or not Benedek has marked the rest" {
  set_time_limit(120s)
  var flight = Flight(Day(1))
  tab = take_off()
  if each(false, true) {
    expect flight.call(:benedek)
    call_benedek(tab)
  }

  var clicked = List<Text>(), keyed = List<Text>()
  for thermal in flight.known_thermals() {
    flight.circle_at(thermal.at)
    clicked.push(situation_of(flight).words)
    tab.press("t")
    keyed.push(text_of(tab, "#situation"))
  }

  expect keyed.sorted() == clicked.sorted()
  tab.press("t")
  expect text_of(tab, "#situation") == keyed[0]
}

// Day 11 has as long a forecast as any, "16 km/h from the north-west".
fn flying_in_window(across: Int, down: Int) -> BrowserTab {
  tab = open_day(1)
  tab.resize(across, down)
  tab.visit("/?day=11")
  tab.click("Take off")
  tab
}

// How many pixels of the map show between the instruments and the controls.
fn open_sky(tab: BrowserTab) -> F64 {
  instruments = tab.bounding_box(css(".instruments"))
  tab.bounding_box(css(".controls")).y - (instruments.y + instruments.height)
}

test "a phone on its side leaves room for the map" {
  expect open_sky(flying_in_window(740, 360)) >= 180.0
}

test "in a window of any shape, half the map is clear, and no instrument or button is cut off" {
  set_time_limit(120s)
  tab = flying_in_window(1280, 800)
  for (across, down) in [
    (320, 568), (360, 700), (568, 320), (667, 375), (760, 500), (761, 1024), (844, 390),
    (1101, 700),
  ] {
    tab.resize(across, down)
    map = tab.bounding_box(css("canvas"))
    expect open_sky(tab) >= max(map.height / 2.0, 180.0)
    expect not tab.overflows_horizontally(css("html, .instruments"))
    for box in tab.bounding_boxes(css(".instruments dd, .stage button")) {
      expect map.x <= box.x and box.x + box.width <= map.x + map.width
    }
  }
}

// She's paused at take-off, on her way to Farthing Light, and the view is of the whole map.
fn bound_for_the_lamp() -> BrowserTab {
  tab = paused_at_take_off(1)
  tab.click("Whole map")
  wait(4s)
  click_at(tab, on_whole_map(127.0, 17.0))
  tab
}

test "the radio, pausing, hurrying, dragging and reading all leave her on her way" {
  set_time_limit(120s)
  tab = bound_for_the_lamp()
  call_benedek(tab)
  expect prospect_of(tab, :farthing_light) == "7 climbs, down at 4:58 pm"
  fly_until(tab, "2:30 pm")

  // These start on open country, a thermal, another village and her own, and come back to the
  // start.
  for (east, south) in [(11.0, 60.0), (16.0, 39.0), (52.0, 36.0), (127.0, 17.0)] {
    hover_at(tab, on_whole_map(east, south))
    tab.pointer_down()
    hover_at(tab, on_whole_map(70.0, 25.0))
    hover_at(tab, on_whole_map(east, south))
    tab.pointer_up()
    expect text_of(tab, "#situation").ends_with("Down at 4:58 pm.")
  }

  click_row(tab, :weir)
  tab.click("How to fly")
  for key in ["m", "h", "p", "h", "p"] { tab.press(key) }
  expect fly_to_the_end(tab) == "Lighthouse keeper, 4:58 pm"
}

test "on a way, a click on the map still steers, even from a hand that shakes a little" {
  set_time_limit(120s)
  tab = bound_for_the_lamp()
  call_benedek(tab)
  click_at(tab, on_whole_map(127.0, 17.0))
  expect prospect_of(tab, :farthing_light) == "5 climbs, down at 4:50 pm"
  click_at(tab, on_whole_map(52.0, 36.0))
  expect text_of(tab, "#situation").ends_with("Down at 2:52 pm.")
  hover_at(tab, on_whole_map(11.0, 60.0))
  tab.pointer_down()
  hover_at(tab, on_whole_map(11.5, 60.5))
  tab.pointer_up()
  expect text_of(tab, "#situation") == "Paused. Pressing on."
}

test "on a way, a choice that's made while the map is pressed isn't undone by letting go" {
  tab = bound_for_the_lamp()
  hover_at(tab, on_whole_map(11.0, 60.0))
  tab.pointer_down()
  tab.press("f")
  tab.pointer_up()
  expect text_of(tab, "#situation") == "Paused. Following the storks to rising air."
}

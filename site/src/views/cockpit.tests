import test_tabs { css, wait }
import ../helpers/page {
  call_benedek, choose, click_row, fly_to_the_end, fly_until, height, open_day, settled_at_take_off,
  study_map, take_off, text_of,
}
import ../helpers/screen { is_on_track }
import ../rules/day { Day }
import ../rules/flight { Flight }

with test_tabs

test "the vane points where the wind blows" {
  style = open_day(1).attribute(css(".vane"), "style") else ""

  // 1.07 south for 7.37 east is 8.26 degrees.
  expect style.contains("rotate: 8.26")
}

test "an arrow key turns her a little at a time" {
  tab = take_off()
  study_map(tab)

  // Eight turns of 0.2 take her from east to just past south.
  for _ in 0..8 { tab.press("right") }
  tab.press("p")
  wait(18s)
  expect is_on_track(tab, 10.8, 45.0)
}

test "holding P a little too long still pauses" {
  tab = take_off()
  tab.key_down("p")
  tab.key_repeat("p")
  tab.key_up("p")
  wait(2s)
  expect height(tab) == 600
}

fn without_warnings(screen: Str) -> List<Text> {
  screen.lines()
    .filter(line => not line.contains("slipping away,"))
    .map(line => line.replace(" Slipping away", "").replace("Slipping away", ""))
}

test "a key that's held does no more than it did as it went down" {
  tab = take_off()
  for command in commands {
    tab.key_down(command.keys)
    at_first = tab.screen()
    tab.key_repeat(command.keys)
    tab.key_up(command.keys)

    // A held arrow goes on turning her, and the notebook's warnings follow the turn.
    if command.id is :turn_left | :turn_right {
      expect without_warnings(tab.screen()) == without_warnings(at_first)
    } else {
      expect tab.screen() == at_first
    }

    tab.press("escape")
  }
}

test "but an arrow that's held goes on turning her" {
  tab = take_off()
  study_map(tab)
  tab.key_down("right")
  for _ in 0..7 { tab.key_repeat("right") }
  tab.key_up("right")
  tab.press("p")
  wait(18s)
  expect is_on_track(tab, 10.8, 45.0)
}

test "a pilot with only a keyboard can make for a thermal, and learn how long it will last" {
  tab = take_off()
  tab.press("t")
  expect text_of(tab, "#situation")
    == "Gliding to a thermal, with 432 m to spare. It rises until 3:50 pm."
}

test "the keys go round just the thermals that can be clicked, whether or not Benedek has marked the rest" {
  set_time_limit(120s)
  var flight = Flight(Day(1))
  tab = take_off()
  if each(false, true) {
    expect flight.call(:benedek)
    call_benedek(tab)
  }

  var clicked = List<Text>(), keyed = List<Text>()
  for thermal in flight.known_thermals() {
    flight.circle_at(thermal.at)
    clicked.push(situation_of(flight).words)
    tab.press("t")
    keyed.push(text_of(tab, "#situation"))
  }

  expect keyed.sorted() == clicked.sorted()
  tab.press("t")
  expect text_of(tab, "#situation") == keyed[0]
}

test "she's told when she's low, and that no village is left, before she comes down in a field" {
  set_time_limit(120s)
  tab = settled_at_take_off()
  for _ in 0..8 { tab.press("left") }
  fly_until(tab, "2:13 pm")
  expect height(tab) == 210 and text_of(tab, "#situation") == "Paused. Pressing on."
  fly_until(tab, "2:14 pm")
  expect text_of(tab, "#situation") == "Paused. You're low. No village is left."
  expect fly_to_the_end(tab) == "The woman in the field, 2:20 pm"
  expect text_of(tab, ".life")
    .starts_with("It was 2:20 pm. I came down in a field, 13 km north of Alder End.")
}

test "she's told when the storks go out to sea, and where the map ends, before the tide brings her" {
  set_time_limit(120s)
  tab = settled_at_take_off()
  fly_until(tab, "5:45 pm")
  expect text_of(tab, "#situation")
    .ends_with("The storks have gone out to sea, where you can't follow. Choose a village.")
  for _ in 0..4 { tab.press("left") }
  fly_until(tab, "6:08 pm")
  expect text_of(tab, "#situation") == "Paused. The map ends here, and you're sinking."
  expect fly_to_the_end(tab) == "The woman the tide brought, 6:10 pm"
  expect text_of(tab, ".life")
    .starts_with("It was 6:10 pm. I came down on the water, 31 km east of Vesper.")
}

test "the storks can't be followed, by their button or by F, once she's too low for their thermal" {
  set_time_limit(120s)
  tab = settled_at_take_off()
  tab.click("Radio")
  tab.click("Call Mother")
  tab.press("escape")
  tab.click("Circle")
  fly_until(tab, "2:11 pm")
  expect tab.is_enabled("Follow the storks")
  fly_until(tab, "2:12 pm")
  expect tab.is_disabled("Follow the storks")

  screen = tab.screen()
  tab.press("f")
  expect tab.screen() == screen and tab.attribute("Circle", "aria-pressed") == "true"
  expect fly_to_the_end(tab) == "The woman in the field, 2:20 pm"
  expect text_of(tab, ".life").ends_with(
    "Word got round by radio, and in time there were enough of us to need a name for the place."
  )
}

test "the up arrow presses on, even just after a click in the notebook" {
  tab = settled_at_take_off()
  expect text_of(tab, "[data-village=damson] .name") == "Somewhere with orchards"
  choose(tab, :damson, by: "Fly there")
  expect text_of(tab, "[data-village=weir] .name") == "Somewhere with a mill wheel"
  click_row(tab, :weir)
  tab.press("up")
  expect text_of(tab, "#situation") == "Paused. Pressing on."
}

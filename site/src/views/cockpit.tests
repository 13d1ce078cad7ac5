import test_tabs { css, wait }
import ../helpers/page { call_benedek, height, open_day, study_map, take_off, text_of }
import ../helpers/screen { is_on_track }
import ../rules/day { Day }
import ../rules/flight { Flight }

with test_tabs

test "the vane points the way that the wind blows" {
  style = open_day(1).attribute(css(".vane"), "style") else ""

  // 1.07 south for 7.37 east is 8.26 degrees.
  expect style.contains("rotate: 8.26")
}

test "an arrow key turns her a little at a time" {
  tab = take_off()
  study_map(tab)

  // Eight turns of 0.2 take her from east to just past south.
  for _ in 0..8 { tab.press("right") }
  tab.press("p")
  wait(18s)
  expect is_on_track(tab, 10.8, 45.0)
}

test "holding P a little too long still pauses" {
  tab = take_off()
  tab.key_down("p")
  tab.key_repeat("p")
  tab.key_up("p")
  wait(2s)
  expect height(tab) == 600
}

fn without_warnings(screen: Str) -> List<Text> {
  screen.lines()
    .filter(line => not line.contains("slipping away,"))
    .map(line => line.replace(" Slipping away", "").replace("Slipping away", ""))
}

test "a key that's held does no more than it did as it went down" {
  tab = take_off()
  for command in commands {
    tab.key_down(command.keys)
    at_first = tab.screen()
    tab.key_repeat(command.keys)
    tab.key_up(command.keys)

    // A held arrow goes on turning her, and the notebook's warnings follow the turn.
    if command.id is :turn_left | :turn_right {
      expect without_warnings(tab.screen()) == without_warnings(at_first)
    } else {
      expect tab.screen() == at_first
    }

    tab.press("escape")
  }
}

test "but an arrow that's held goes on turning her" {
  tab = take_off()
  study_map(tab)
  tab.key_down("right")
  for _ in 0..7 { tab.key_repeat("right") }
  tab.key_up("right")
  tab.press("p")
  wait(18s)
  expect is_on_track(tab, 10.8, 45.0)
}

test "a pilot with only a keyboard can make for a thermal, and learn how long it will last" {
  tab = take_off()
  tab.press("t")
  expect text_of(tab, "#situation")
    == "Gliding to a thermal, with 432 m to spare. It rises until 3:50 pm."
}

test "the keys go round just the thermals that can be clicked, whether or not Benedek has marked the rest" {
  set_time_limit(120s)
  var flight = Flight(Day(1))
  tab = take_off()
  if each(false, true) {
    expect flight.call(:benedek)
    call_benedek(tab)
  }

  var clicked = List<Text>(), keyed = List<Text>()
  for thermal in flight.known_thermals() {
    flight.circle_at(thermal.at)
    clicked.push(situation_of(flight).words)
    tab.press("t")
    keyed.push(text_of(tab, "#situation"))
  }

  expect keyed.sorted() == clicked.sorted()
  tab.press("t")
  expect text_of(tab, "#situation") == keyed[0]
}

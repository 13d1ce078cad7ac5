// Presses on the map: clicks, drags, and those that it has to ignore.
import math { tau }
import test_tabs { BoundingBox, BrowserTab, css, wait }
import ../helpers/page {
  call_benedek, choose, click_at, click_row, color_of, fly_to_the_end, fly_until, hover_at,
  middle_of, on_whole_map, open_day, paused_at_take_off, prospect_of, settled_at_take_off,
  study_map, take_off, text_of,
}
import ../helpers/screen { Layout, is_clear, is_on_track, layout_of, paused_at, settled_view }
import ../map/brush { xy }
import ../map/camera { Camera, polar }
import ../map/marks { Target }
import ../map/pointing { steer }
import ../rules/atlas { Village }
import ../rules/day { Day }
import ../rules/flight { Flight }
import ../rules/ticks { tick_at }
import ../story/situation { situation_of }

with test_tabs

// What a click chooses.

test "a click on the map makes for a thermal, a village or open country" {
  tab = take_off()
  study_map(tab)

  // The thermal is 5,385 m off, at 32.2 m a tick. Home is 2,236 m upwind, at 17.8.
  click_at(tab, on_whole_map(16.0, 39.0))
  expect text_of(tab, "#situation")
    == "Paused. Gliding to a thermal, with 432 m to spare. It rises until 3:50 pm."
  click_at(tab, on_whole_map(9.0, 36.0))
  expect text_of(tab, "#situation")
    == "Paused. Gliding in to land at Alder End, with 474 m to spare."
  click_at(tab, on_whole_map(11.0, 60.0))
  expect text_of(tab, "#situation") == "Paused. Pressing on."
}

test "a swirl, its cloud and its height all choose its thermal, and T goes on from there" {
  tab = settled_at_take_off()
  click_at(tab, each(xy(704.0, 452.0), xy(704.0, 423.0), xy(703.0, 480.0)))
  expect text_of(tab, "#situation") == "Paused. You're 334 m too low for that thermal."
  tab.press("t")
  expect text_of(tab, "#situation") == "Paused. You're 508 m too low for that thermal."

  // Behind the storks, it starts again from the shortest glide.
  for key in ["f", "t"] { tab.press(key) }
  expect text_of(tab, "#situation")
    .starts_with("Paused. Gliding to a thermal, with 432 m to spare.")
}

test "a right click doesn't steer, and a violet glint is open country" {
  tab = settled_at_take_off()
  tab.right_click(css("canvas"))
  expect text_of(tab, "#situation") == "Paused. Following the storks to rising air."
  click_at(tab, xy(576.0, 229.0))
  expect text_of(tab, "#situation") == "Paused. Pressing on."
}

test "a click on the name Alder End lands her there, in both views" {
  set_time_limit(120s)
  tab = settled_at_take_off()
  if each(false, true) {
    tab.press("m")
    wait(3s)
    click_at(tab, xy(82.0, 344.0))
  } else {
    click_at(tab, xy(192.0, 290.0))
    expect text_of(tab, "#situation") == "Paused. Pressing on."
    click_at(tab, xy(192.0, 318.0))
  }

  expect fly_to_the_end(tab) == "Keeper of the shop, 2:06 pm"
}

test "a click on the word orchards sets her on the way there, and so does a near miss of its mark" {
  tab = settled_at_take_off()
  for (x, y) in [(905.0, 372.0), (930.0, 399.0)] {
    tab.press("f")
    click_at(tab, xy(x, y))
    expect text_of(tab, "#situation").ends_with("Down at 2:52 pm.")
  }
}

// How far below a village's middle each line of its words is.
fn lines_at(camera: Camera, flight: Flight, village: Village) -> List<F64> {
  size = camera.sprite_size()
  above = -24.0 * size - if camera.has_room() { 26.0 } else { 9.0 }
  first = if village == :alder_end { above } else { 8.0 + 15.0 * size }
  has_name = flight.journey.has_seen(:village(village))
  has_life = camera.has_room() and flight.journey.prospect(village) != :lost
  List.filled_by([has_name, has_life].count(it => it), i => first + 17.0 * F64(i))
}

// The outermost ink on one side of a line of words. It stops at a gap that's wider than a space.
fn end_of_words(tab: BrowserTab, middle: Spot, side: F64) -> Spot {
  var last = 0, step = 0
  while step < last + 16 {
    step += 1
    if color_of(tab, middle + Spot { x: side * F64(step) }).g < 100 { last = step }
  }

  expect last >= 8
  middle + Spot { x: side * F64(last) }
}

test "both ends of every line that's painted at a village show a hand, and choose that village" {
  set_time_limit(120s)
  (minute, across, down, shows_whole_map) =
    each((1, 1384, 800, false), (70, 1384, 800, true), (70, 1600, 900, true))
  var (tab, flight) = paused_at(1, tick_at(14, minute), across, down)
  if shows_whole_map { tab.click("Whole map") }
  wait(3s)

  layout = layout_of(tab)
  camera = settled_view(layout, flight.day.sky, flight.glider(), shows_whole_map)
  var clicks = 0
  for village in Village.all {
    for y in lines_at(camera, flight, village) {
      middle = camera.show(village.at()) + Spot { y }
      if not is_clear(layout, camera, middle) { continue }
      for side in [-1.0, 1.0] {
        tab.press("c")
        click_at(tab, end_of_words(tab, middle, side))
        flight.land_at(village)
        expect text_of(tab, "#situation") == "Paused. {situation_of(flight).words}"
        expect tab.count(css("canvas.over-mark")) == 1
        clicks += 1
      }
    }
  }

  expect clicks >= 4
}

// Marks that don't show.

test "a click on the fields below Press on doesn't choose a village that's off the screen" {
  set_time_limit(120s)
  tab = settled_at_take_off()
  click_at(tab, xy(612.0, 794.0))
  expect text_of(tab, "#situation") == "Paused. Pressing on."
  fly_until(tab, "2:01 pm")
  choose(tab, :alder_end)
  expect fly_to_the_end(tab).starts_with("Keeper of the shop")
  expect not tab.has_text(css(".memoir"), "meant to land")
}

test "a village that's partly off the screen can still be chosen" {
  tab = settled_at_take_off()
  click_at(tab, xy(528.0, 8.0))
  expect text_of(tab, "#situation").ends_with("Down at 2:50 pm.")
}

// All that's painted for a village or a swirl, with some pixels to spare.
data Extent { target: Target, at: Spot, box: BoundingBox }

fn extents_of(camera: Camera, flight: Flight) -> List<Extent> {
  size = camera.sprite_size()
  var extents = List<Extent>()
  for village in Village.all {
    lines = lines_at(camera, flight, village)
    above = max(26.0 * size, 10.0 - (lines.first() else 0.0))
    below = max(15.0 * size, 10.0 + (lines.last() else 0.0))
    aside = if lines.is_empty() { 24.0 * size } else { 100.0 }
    extents.push(extent(:village(village), camera.show(village.at()), aside, above, below))
  }

  for thermal in flight.known_thermals() {
    above = size * if flight.day.clouds.has(thermal.at) { 40.0 } else { 17.0 }
    (aside, below) = if camera.has_room() {
      (28.0, 17.0 + 15.0 * size)
    } else {
      (22.0 * size, 17.0 * size)
    }

    extents.push(extent(:thermal(thermal.at), camera.show(thermal.at), aside, above, below))
  }

  extents
}

fn extent(target: Target, at: Spot, aside: F64, above: F64, below: F64) -> Extent {
  box = BoundingBox { x: at.x - aside, y: at.y - above, width: 2.0 * aside, height: above + below }
  Extent { target, at, box }
}

// Whether the map shows at a pixel.
fn is_open(layout: Layout, at: Spot) -> Bool {
  0.0 <= at.x < layout.screen.size.x
    and 0.0 <= at.y < layout.screen.size.y
    and not layout.covers.any(
      it => it.x <= at.x <= it.x + it.width and it.y <= at.y <= it.y + it.height
    )
}

fn is_hidden(layout: Layout, box: BoundingBox) -> Bool {
  for x in 0..=40 {
    for y in 0..=40 {
      at = Spot { x: box.x + box.width * F64(x) / 40.0, y: box.y + box.height * F64(y) / 40.0 }
      if is_open(layout, at) { return false }
    }
  }

  true
}

test "no near miss chooses a village or a swirl that's off the screen, or under the instruments or the controls" {
  set_time_limit(120s)
  var off_screen = 0, covered = 0
  for day in 1..=12 {
    (across, down) = [(320, 568), (568, 320), (360, 700), (844, 390)][day % 4]
    var flight = Flight(Day(day))
    expect flight.call(:benedek)
    tab = open_day(day)
    tab.resize(across, down)
    tab.click("Take off")
    tab.press("p")
    call_benedek(tab)
    wait(3s)

    layout = layout_of(tab)
    camera = settled_view(layout, flight.day.sky, flight.glider(), false)
    for hidden in extents_of(camera, flight).filter(it => is_hidden(layout, it.box)) {
      steer(edit flight, hidden.target)
      for step in 0..12 {
        miss = hidden.at + polar(F64(step) * tau / 12.0, 34.0 * camera.sprite_size())
        if not is_open(layout, miss) { continue }
        click_at(tab, xy(miss.x.floor(), miss.y.floor()), on: "main")
        expect text_of(tab, "#situation") != "Paused. {situation_of(flight).words}"
        tab.press("f")
        if is_open(Layout { ..layout, covers: [] }, hidden.at) {
          covered += 1
        } else {
          off_screen += 1
        }
      }
    }

    tab.close()
  }

  expect off_screen > 0 and covered > 0
}

// Drags.

test "a drag steers her, and stops steering when it's let go" {
  tab = take_off()
  study_map(tab)
  hover_at(tab, on_whole_map(11.0, 20.0))
  tab.pointer_down()
  hover_at(tab, on_whole_map(11.0, 60.0))
  tab.pointer_up()
  hover_at(tab, on_whole_map(30.0, 37.0))
  tab.click("Pause")
  wait(18s)
  expect is_on_track(tab, 11.0, 45.0) and not is_on_track(tab, 11.0, 29.0)
}

test "once she has chosen a village, nothing that isn't steering changes her course" {
  tab = take_off()
  study_map(tab)

  // A drag that ends while the radio is open mustn't go on steering afterward.
  hover_at(tab, on_whole_map(11.0, 60.0))
  tab.pointer_down()
  tab.press("r")
  tab.pointer_up()
  tab.press("escape")

  // Nor does a press on a village become a drag.
  hover_at(tab, on_whole_map(9.0, 36.0))
  tab.pointer_down()
  hover_at(tab, on_whole_map(30.0, 60.0))
  tab.pointer_up()
  hover_at(tab, on_whole_map(16.0, 39.0))
  click_row(tab, :weir)
  for key in ["m", "p", "r"] { tab.press(key) }
  tab.click("Call Mother")
  tab.press("escape")
  tab.press("h")
  wait(3s)
  expect text_of(tab, ".memoir h2") == "Keeper of the shop"
}

test "a choice that's made during a drag isn't undone by the hand that's still on the map" {
  tab = take_off()
  study_map(tab)
  hover_at(tab, on_whole_map(11.0, 60.0))
  tab.pointer_down()
  tab.press("f")
  hover_at(tab, on_whole_map(11.2, 60.0))
  tab.pointer_up()
  expect text_of(tab, "#situation") == "Paused. Following the storks to rising air."
}

test "a drag that outlasts its flight doesn't steer the next one" {
  set_time_limit(120s)
  tab = take_off()
  tab.click("Hurry")
  wait(1s)
  hover_at(tab, xy(100.0, 200.0))
  tab.pointer_down()
  wait(8s)

  // The new flight has a new canvas, which never hears the button go up.
  tab.press_in("Fly this day again", "enter")
  tab.point_at(css("h1"), 10.0, 10.0)
  tab.pointer_up()
  study_map(tab)
  hover_at(tab, on_whole_map(11.0, 20.0))
  expect text_of(tab, "#situation") == "Paused. Following the storks to rising air."

  // Nor does hovering turn her once she's pressing on, just past south.
  for _ in 0..8 { tab.press("right") }
  hover_at(tab, on_whole_map(11.0, 21.0))
  tab.press("p")
  wait(18s)
  expect is_on_track(tab, 10.8, 45.0)
}

// Presses while she's on a way.

// She's paused at take-off, on her way to Farthing Light, and the view is of the whole map.
fn bound_for_the_lamp() -> BrowserTab {
  tab = paused_at_take_off(1)
  tab.click("Whole map")
  wait(4s)
  click_at(tab, on_whole_map(127.0, 17.0))
  tab
}

test "the radio, pausing, hurrying, dragging and reading all leave her on her way" {
  set_time_limit(120s)
  tab = bound_for_the_lamp()
  call_benedek(tab)
  expect prospect_of(tab, :farthing_light) == "7 climbs, down at 4:58 pm"
  fly_until(tab, "2:30 pm")

  // These start on open country, a thermal, another village and her own, and come back to the
  // start.
  for (east, south) in [(11.0, 60.0), (16.0, 39.0), (52.0, 36.0), (127.0, 17.0)] {
    hover_at(tab, on_whole_map(east, south))
    tab.pointer_down()
    hover_at(tab, on_whole_map(70.0, 25.0))
    hover_at(tab, on_whole_map(east, south))
    tab.pointer_up()
    expect text_of(tab, "#situation").ends_with("Down at 4:58 pm.")
  }

  click_row(tab, :weir)
  tab.click("How to fly")
  for key in ["m", "h", "p", "h", "p"] { tab.press(key) }
  expect fly_to_the_end(tab) == "Lighthouse keeper, 4:58 pm"
}

test "on a way, a click on the map still steers, even from a hand that shakes a little" {
  set_time_limit(120s)
  tab = bound_for_the_lamp()
  call_benedek(tab)
  click_at(tab, on_whole_map(127.0, 17.0))
  expect prospect_of(tab, :farthing_light) == "5 climbs, down at 4:50 pm"
  click_at(tab, on_whole_map(52.0, 36.0))
  expect text_of(tab, "#situation").ends_with("Down at 2:52 pm.")
  hover_at(tab, on_whole_map(11.0, 60.0))
  tab.pointer_down()
  hover_at(tab, on_whole_map(11.5, 60.5))
  tab.pointer_up()
  expect text_of(tab, "#situation") == "Paused. Pressing on."
}

test "on a way, a choice that's made while the map is pressed isn't undone by letting go" {
  tab = bound_for_the_lamp()
  hover_at(tab, on_whole_map(11.0, 60.0))
  tab.pointer_down()
  tab.press("f")
  tab.pointer_up()
  expect text_of(tab, "#situation") == "Paused. Following the storks to rising air."
}

// What lies over the map.

fn bound_for_damson() -> BrowserTab {
  tab = settled_at_take_off()
  choose(tab, :damson)
  tab
}

test "a click on the clock, the height, the wind or the status line leaves her on her way" {
  set_time_limit(120s)
  tab = bound_for_damson()
  for part in ["#time", "#height", "#wind", "#situation"] {
    click_at(tab, middle_of(tab, css(part)), on: part)
  }

  expect fly_to_the_end(tab) == "Grower of plums, 2:52 pm"
}

test "the country beside the status line is still the map" {
  tab = bound_for_damson()
  click_at(tab, xy(150.0, 716.0))
  expect text_of(tab, "#situation") == "Paused. Pressing on."
}

// The windows give the instruments each of their three layouts.
test "no press that starts on the instruments or the status line steers, and one beside them does" {
  set_time_limit(120s)
  (across, down) = each((1384, 800), (844, 390), (360, 700))
  tab = paused_at_take_off(1)
  tab.resize(across, down)
  tab.set_frame_rate(1)
  for panel in [".instruments", "#situation"] {
    // No button would leave her making for this thermal, so a tap that strays onto one shows.
    tab.press("t")
    unsteered = text_of(tab, "#situation")
    wait(1s)
    box = tab.bounding_box(css(panel))
    (right, bottom) = (box.x + box.width, box.y + box.height)
    for (x, y) in [
      (box.x + 2.0, box.y + box.height / 2.0), (right - 2.0, box.y + box.height / 2.0),
      (box.x + box.width / 2.0, box.y + 2.0), (box.x + box.width / 3.0, bottom - 1.0),
    ] {
      for by_finger in [false, true] { click_at(tab, xy(x, y), on: panel, by_finger: by_finger) }
      tab.point_at(css("main"), x, y)
      tab.pointer_down()
      hover_at(tab, xy(150.0, 200.0))
      tab.pointer_up()
      expect text_of(tab, "#situation") == unsteered
    }

    wait(1s)
    beside = if panel == "#situation" { box.y - 2.0 } else { bottom + 2.0 }
    click_at(tab, xy(box.x + 30.0, beside))
    expect text_of(tab, "#situation") != unsteered
    tab.press("f")
  }
}

test "a drag that starts on the map ends when it's let go over the instruments or the status line" {
  (x, panel) = each((600.0, "#time"), (80.0, "#situation"))
  tab = settled_at_take_off()
  hover_at(tab, xy(x, 400.0))
  tab.pointer_down()
  at_first = text_of(tab, ".villages")
  tab.point_at(css(panel), 20.0, 10.0)
  tab.pointer_up()

  // The notebook's warnings follow her bearing.
  as_let_go = text_of(tab, ".villages")
  hover_at(tab, xy(x, 400.0))
  expect as_let_go != at_first and text_of(tab, ".villages") == as_let_go
}

test "a click goes through a notice to the map" {
  tab = take_off()
  tab.click("Hurry")
  wait(6s)
  tab.press("p")
  before = text_of(tab, "#situation")
  click_at(tab, middle_of(tab, css(".notices p")))
  expect text_of(tab, "#situation") != before
}

// Double clicks.

// Whether anything has taken her from following the storks to the first thermal.
fn is_steered(tab: BrowserTab) -> Bool {
  not text_of(tab, "#situation").ends_with("Following the storks to rising air.")
}

fn on_the_radio_bound_for_damson() -> BrowserTab {
  tab = bound_for_damson()
  tab.click("Radio")
  wait(1s)
  tab
}

test "a double click on Back to the sky leaves her on her way" {
  set_time_limit(120s)
  tab = on_the_radio_bound_for_damson()
  tab.double_click("Back to the sky")
  expect fly_to_the_end(tab) == "Grower of plums, 2:52 pm"
}

test "but a click there a second later is a click on the map" {
  tab = on_the_radio_bound_for_damson()
  click_at(tab, xy(860.0, 590.0), on: "#close-radio")
  expect tab.count(css(".radio")) == 0
  wait(1s)
  click_at(tab, xy(860.0, 590.0))
  expect text_of(tab, "#situation") == "Paused. Pressing on."
}

test "a double click or tap on Fly another day doesn't steer the new flight" {
  set_time_limit(120s)
  tab = paused_at_take_off(1)
  tab.resize(1280, 800)
  choose(tab, :alder_end)
  expect fly_to_the_end(tab) == "Keeper of the shop, 2:06 pm"
  wait(2s)
  if each(false, true) {
    button = middle_of(tab, "Fly another day")
    for _ in 0..2 { click_at(tab, button, on: "main", by_finger: true) }
  } else {
    tab.double_click("Fly another day")
  }

  expect text_of(tab, "#situation") == "Following the storks to rising air."
  wait(500ms)
  tab.press("p")
  choose(tab, :alder_end)
  expect fly_to_the_end(tab).starts_with("Keeper of the shop")
  expect not tab.has_text(css(".memoir"), "meant to land")
}

// At 1384 by 800, each of these is off the map, and has the map to its left or under it.
table Start    | x: F64 | y: F64 | is_on_radio: Bool {
  notebook     | 1004.0 | 600.0  | false
  toggle       | 884.0  | 28.0   | false
  radio_button | 860.0  | 590.0  | true
  beside_radio | 200.0  | 600.0  | true
}

test "after a press anywhere else, the map ignores just those within half a second and 30 pixels" {
  set_time_limit(120s)
  (start, by_finger) = (each(Start.all), each(false, true))
  tab = paused_at_take_off(1)
  tab.set_frame_rate(1)
  for (delay, aside, steers) in [
    (0ms, 20.0, false),
    (490ms, 29.0, false),
    (510ms, 20.0, true),
    (0ms, 31.0, true),
  ] {
    if start.is_on_radio { tab.press("r") }
    wait(1s)
    layer = if start.is_on_radio { "dialog" } else { "main" }
    click_at(tab, xy(start.x, start.y), on: layer, by_finger: by_finger)
    wait(delay)
    click_at(tab, xy(start.x - aside, start.y), by_finger: by_finger)
    expect is_steered(tab) == steers
    tab.press("f")
  }
}

test "a press on a button that's disabled is a first half too" {
  tab = settled_at_take_off()
  choose(tab, :alder_end)
  wait(1s)
  button = tab.bounding_box("On your way")
  click_at(tab, xy(button.x + 2.0, button.y + 15.0), on: "aside")
  click_at(tab, xy(button.x - 27.0, button.y + 15.0))
  expect button.x - 27.0 < 1000.0 and tab.is_disabled("On your way")
}

test "a second half doesn't steer by being dragged, or by being clicked a third time" {
  tab = settled_at_take_off()
  tab.press("up")
  warnings = text_of(tab, ".tally")
  click_at(tab, xy(1004.0, 400.0), on: "aside")
  hover_at(tab, xy(990.0, 400.0))
  tab.pointer_down()
  hover_at(tab, xy(100.0, 400.0))
  tab.pointer_up()
  expect text_of(tab, ".tally") == warnings

  tab.press("f")
  click_at(tab, xy(990.0, 400.0))
  expect not is_steered(tab)
}

test "on an upright tablet, where the map grows under Take off, a double tap only takes off" {
  tab = open_day(1)
  tab.resize(700, 1100)
  wait(1s)
  y = middle_of(tab, "Take off").y
  for _ in 0..2 { click_at(tab, xy(40.0, y), on: "main", by_finger: true) }
  expect tab.bounding_box(css("canvas")).height > y and not is_steered(tab)
}

test "both halves count when the first was on the map" {
  tab = settled_at_take_off()
  for _ in 0..2 {
    click_at(tab, xy(600.0, 500.0))
    expect is_steered(tab)
    tab.press("f")
  }
}

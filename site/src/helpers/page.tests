// Flies her on the page.
import test_tabs { BrowserTab, TestColor, TestFile, becomes_true, css, open_blank_tab, wait }
import ../map/camera { Spot }
import ../rules/atlas { Village }

// Starting out.

// The map is 1000 by 800.
pub fn open_page(address: Str) -> BrowserTab {
  tab = open_blank_tab()
  tab.resize(1384, 800)
  tab.visit(address)
  tab.set_frame_rate(4)
  tab
}

// On day 1 the wind carries her 7.37 m east and 1.07 m south in each tick.
pub fn open_day(day: Int) -> BrowserTab { open_page("/?day={day}") }

pub fn take_off(day: Int = 1) -> BrowserTab {
  tab = open_day(day)
  tab.click("Take off")
  tab
}

// She's paused at 2:00 pm, before a frame has gone by.
pub fn paused_at_take_off(day: Int) -> BrowserTab {
  tab = take_off(day: day)
  tab.press("p")
  expect height(tab) == 600
  tab
}

// She's paused at take-off on day 1, and the view has settled.
pub fn settled_at_take_off() -> BrowserTab {
  tab = paused_at_take_off(1)
  wait(3s)
  tab
}

// Letting time pass.

// Ends a pause, and switches Hurry on if it's off.
fn go_on_in_a_hurry(tab: BrowserTab) {
  if tab.attribute("Hurry", "aria-pressed") != "true" { tab.press("h") }
  tab.press("p")
}

// In a hurry each frame is a minute, so this stops just as the clock turns.
pub fn wait_until(tab: BrowserTab, time: Str) {
  expect becomes_true(5m, () => text_of(tab, "#time") == time)
}

// Hurries from one pause to the next, which is just as the clock turns to this time.
pub fn fly_until(tab: BrowserTab, time: Str) {
  go_on_in_a_hurry(tab)
  wait_until(tab, time)
  tab.press("p")
}

// Hurries from a pause to the ground. It returns her memoir's title, and when she was down.
pub fn fly_to_the_end(tab: BrowserTab) -> Text {
  go_on_in_a_hurry(tab)
  expect becomes_true(5m, () => tab.count(css(".memoir")) == 1)
  "{text_of(tab, ".memoir h2")}, {text_of(tab, "#time")}"
}

// On day 1 she's down at home at 2:06 pm, or in a field at 2:20 pm.
pub type Landing = at_home | in_a_field

// Hurries through a flight that has just begun, and isn't paused.
pub fn come_down(tab: BrowserTab, landing: Landing) {
  tab.click("Hurry")
  match landing {
    :at_home => {
      choose(tab, :alder_end, by: "Land here")
      wait(2s)
    }
    :in_a_field => {
      tab.click("Circle")
      wait(6s)
    }
  }
}

// The notebook, the radio and the memoir.

// Opens a village's row, or closes it.
pub fn click_row(tab: BrowserTab, village: Village) {
  tab.click(css("[data-village={village.name}] > button"))
}

// Opens a village's row if it's closed, and presses its button. `by` is what that has to say.
pub fn choose(tab: BrowserTab, village: Village, by: Str? = none) {
  future = "[data-village={village.name}] .future"
  if tab.count(css(future)) == 0 { click_row(tab, village) }
  tab.click(css("{future} > button", text: by))
}

pub fn call_benedek(tab: BrowserTab) {
  tab.press("r")
  tab.click("Call Old Benedek")
  tab.press("escape")
}

// Presses "Keep the memoir", and expects that to download one file.
pub fn download(tab: BrowserTab) -> TestFile {
  earlier = tab.downloads().size
  tab.click("Keep the memoir")
  files = tab.downloads()
  expect files.size == earlier + 1
  files[earlier]
}

// The pointer. A Spot is in pixels from the window's top left, which is the canvas's too.

// Pauses, and waits for the view to settle on the whole map.
pub fn study_map(tab: BrowserTab) {
  tab.click("Pause")
  tab.click("Whole map")
  wait(4s)
}

// Where a point, in kilometers, is on the whole map. That's 146 km wide, with its margins.
pub fn on_whole_map(east: F64, south: F64) -> Spot {
  Spot { x: 500.0 + (east - 70.0) * 1000.0 / 146.0, y: 400.0 + (south - 40.0) * 1000.0 / 146.0 }
}

pub fn middle_of(tab: BrowserTab, target: Str) -> Spot {
  box = tab.bounding_box(target)
  Spot { x: box.x + box.width / 2.0, y: box.y + box.height / 2.0 }
}

// Moves the mouse over the map.
pub fn hover_at(tab: BrowserTab, at: Spot) { tab.point_at(css("canvas"), at.x, at.y) }

// Clicks or taps. It fails unless what's there is the element that `on` selects, or is inside it.
pub fn click_at(tab: BrowserTab, at: Spot, on: Str = "canvas", by_finger: Bool = false) {
  corner = tab.bounding_box(css(on))
  if by_finger {
    tab.finger_down(css(on), at.x - corner.x, at.y - corner.y)
    tab.finger_up()
  } else {
    tab.point_at(css(on), at.x - corner.x, at.y - corner.y)
    tab.pointer_down()
    tab.pointer_up()
  }
}

// Reading the page back.

pub fn text_of(tab: BrowserTab, selector: Str) -> Text { tab.texts(css(selector)).join("|") }

pub fn height(tab: BrowserTab) -> Int {
  text_of(tab, "#height").strip_suffix(" m")?.to_int() else panic("the height isn't a number")
}

pub fn prospect_of(tab: BrowserTab, village: Village) -> Text {
  text_of(tab, "[data-village={village.name}] .prospect")
}

// Whether a village's row is lit as being in reach.
pub fn is_lit(tab: BrowserTab, village: Village) -> Bool {
  tab.count(css("[data-village={village.name}].in-reach")) == 1
}

pub fn color_of(tab: BrowserTab, at: Spot) -> TestColor { tab.color_at(css("canvas"), at.x, at.y) }

// Whether all of an element shows in one that scrolls, as that's scrolled now.
pub fn is_in_view(tab: BrowserTab, selector: Str, scroller: Str) -> Bool {
  (box, frame) = (tab.bounding_box(css(selector)), tab.bounding_box(css(scroller)))
  frame.y <= box.y and box.y + box.height <= frame.y + frame.height
}

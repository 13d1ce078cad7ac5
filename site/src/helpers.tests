import test_tabs { BrowserTab, becomes_true, css, open_blank_tab, wait }

// The map is 1000 by 800.
pub fn open_page(address: Str) -> BrowserTab {
  tab = open_blank_tab()
  tab.resize(1384, 800)
  tab.visit(address)
  tab.set_frame_rate(4)
  tab
}

// On day 1 the wind carries her 7.37 m east and 1.07 m south in each tick.
pub fn open_day_one() -> BrowserTab { open_page("/?day=1") }

pub fn take_off() -> BrowserTab {
  tab = open_day_one()
  tab.click("Take off")
  tab
}

// She's paused at 2:00 pm, before a frame has gone by.
pub fn paused_at_take_off(day: Int) -> BrowserTab {
  tab = open_page("/?day={day}")
  tab.click("Take off")
  tab.press("p")
  tab.press("h")
  expect height(tab) == 600
  tab
}

// From one pause to the next, which is just as the clock turns to this time.
pub fn fly_until(tab: BrowserTab, time: Str) {
  tab.press("p")
  wait_until(tab, time)
  tab.press("p")
}

// From a pause to the ground. It returns her memoir's title, and when she was down.
pub fn fly_to_the_end(tab: BrowserTab) -> Text {
  tab.press("p")
  expect becomes_true(5m, () => tab.count(css(".memoir")) == 1)
  "{text_of(tab, ".memoir h2")}, {text_of(tab, "#time")}"
}

pub fn call_benedek(tab: BrowserTab) {
  tab.press("r")
  tab.click("Call Old Benedek")
  tab.press("escape")
}

// Opens a village's row, or closes it.
pub fn click_row(tab: BrowserTab, village: Str) {
  tab.click(css("[data-village={village}] > button"))
}

pub fn prospect_of(tab: BrowserTab, village: Str) -> Text {
  text_of(tab, "[data-village={village}] .prospect")
}

// Circles from take-off until she's down, at 2:20 pm.
pub fn come_down_in_a_field(tab: BrowserTab) {
  tab.click("Circle")
  tab.click("Hurry")
  wait(6s)
}

// In a hurry each frame is a minute, so this stops just as the clock turns.
pub fn wait_until(tab: BrowserTab, time: Str) {
  expect becomes_true(5m, () => text_of(tab, "#time") == time)
}

pub fn text_of(tab: BrowserTab, selector: Str) -> Text { tab.texts(css(selector)).join("|") }

pub fn height(tab: BrowserTab) -> Int {
  text_of(tab, "#height").strip_suffix(" m")?.to_int() else panic("the height isn't a number")
}

// Pauses, and waits for the view to settle on the whole map.
pub fn study_map(tab: BrowserTab) {
  tab.click("Pause")
  tab.click("Whole map")
  wait(4s)
}

// Where a point, in kilometers, is on the whole map. That's 146 km wide, with its margins.
pub fn pixel(east: F64, south: F64) -> (F64, F64) {
  (500.0 + (east - 70.0) * 1000.0 / 146.0, 400.0 + (south - 40.0) * 1000.0 / 146.0)
}

pub fn point_at_map(tab: BrowserTab, east: F64, south: F64) {
  (x, y) = pixel(east, south)
  tab.point_at(css("canvas"), x, y)
}

pub fn click_map(tab: BrowserTab, east: F64, south: F64) {
  point_at_map(tab, east, south)
  tab.pointer_down()
  tab.pointer_up()
}

// She's paused at take-off on day 1, and the view has settled.
pub fn settled_at_take_off() -> BrowserTab {
  tab = paused_at_take_off(1)
  wait(3s)
  tab
}

// Clicks or taps whatever is at a point of the window.
pub fn click_window(tab: BrowserTab, x: F64, y: F64, by_finger: Bool = false) {
  // The rest of the page is inert behind a dialog.
  layer = css(if tab.is_visible(css("dialog")) { "dialog" } else { "main" })
  corner = tab.bounding_box(layer)
  if by_finger {
    tab.finger_down(layer, x - corner.x, y - corner.y)
    tab.finger_up()
  } else {
    tab.point_at(layer, x - corner.x, y - corner.y)
    tab.pointer_down()
    tab.pointer_up()
  }
}

pub fn middle_of(tab: BrowserTab, target: Str) -> (F64, F64) {
  box = tab.bounding_box(target)
  (box.x + box.width / 2.0, box.y + box.height / 2.0)
}

// Opens a village's row if it's closed, and presses its button, whatever that says.
pub fn choose(tab: BrowserTab, village: Str) {
  if tab.count(css("[data-village={village}] .future")) == 0 { click_row(tab, village) }
  tab.click(css("[data-village={village}] .future > button"))
}

// Whether anything has taken her from the storks, on their way to the first thermal.
pub fn is_steered(tab: BrowserTab) -> Bool {
  not text_of(tab, "#situation").ends_with("Following the storks to rising air.")
}

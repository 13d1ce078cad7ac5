import test_tabs { BoundingBox, BrowserTab, css, open_blank_tab, wait }
import ../helpers/page {
  click_at, click_row, fly_until, height, is_in_view, middle_of, take_off, text_of,
}
import ../map/brush { xy }

with test_tabs

test "she can call those in range, and is told where the others are" {
  tab = take_off()
  tab.click("Radio")
  expect text_of(tab, "#battery") == "The battery will last for 3 more calls."
  expect not tab.is_disabled("Call Mother") and not tab.is_disabled("Call Old Benedek")

  // She's at (11, 37), and he's at (58, 28).
  expect text_of(tab, "[data-caller=tomas] .static") == "Out of range, 48 km east"
}

test "a call uses the battery once, and changes a future" {
  tab = take_off()
  click_row(tab, :alder_end)
  tab.press("r")
  tab.double_click("Call Mother")
  expect tab.has_text(css("[data-caller=mother] blockquote"), "Have you got your good socks?")
  expect text_of(tab, "#battery") == "The battery will last for 2 more calls."
  tab.click("Back to the sky")
  expect tab.has_text(css(".future"), "on Sundays she came up with me")
  expect tab.has_text(css(".future"), "Because you radioed Mother")
}

test "time stands still on the radio, and goes on when Escape closes it" {
  tab = take_off()
  tab.click("Radio")
  wait(5s)
  expect height(tab) == 600
  tab.press("escape")
  wait(1s)
  expect height(tab) == 570
}

test "after three calls the battery is flat, even for someone who comes into range" {
  set_time_limit(120s)
  tab = take_off()
  tab.click("Hurry")
  wait(12s)
  tab.click("Radio")
  for name in ["Mother", "Old Benedek", "Tomas"] { tab.click("Call {name}") }
  expect text_of(tab, "#battery") == "The battery is flat."
  tab.press("escape")
  wait(32s)
  tab.click("Radio")
  expect tab.is_disabled("Call a stranger")
}

fn on_touch_screen(across: Int, down: Int, day: Int = 1) -> BrowserTab {
  tab = open_blank_tab()
  tab.add_touch_screen()
  tab.resize(across, down)
  tab.visit("/?day={day}")
  tab.set_frame_rate(4)
  tab.tap("Take off")
  tab
}

test "on a small phone, the radio opens at its top, and Mother's answer stays in view" {
  set_time_limit(120s)
  (across, down) = each((844, 390), (568, 320), (320, 568))
  tab = on_touch_screen(across, down)
  tab.tap("Radio")
  wait(1s)
  expect is_in_view(tab, "#battery", ".radio")
  expect text_of(tab, "#battery") == "The battery will last for 3 more calls."

  finger = middle_of(tab, "Call Mother")
  click_at(tab, finger, on: ".radio", by_finger: true)
  expect is_in_view(tab, "[data-caller=mother] blockquote", ".radio")
  wait(1s)
  click_at(tab, finger, on: ".radio", by_finger: true)
  expect text_of(tab, "#battery") == "The battery will last for 2 more calls."

  tab.tap("Call Old Benedek")
  expect is_in_view(tab, "[data-caller=benedek] blockquote", ".radio")
}

// Opens the radio, scrolls a caller's button as far as half out of its top or its foot, and taps
// what's left of it.
fn expect_answer_in_view(tab: BrowserTab, caller: Caller, is_at_top: Bool) {
  tab.press("r")
  wait(500ms)
  expect is_in_view(tab, ".radio h2", ".radio") and is_in_view(tab, "#battery", ".radio")

  radio = tab.bounding_box(css(".radio"))
  edge = if is_at_top { radio.y } else { radio.y + radio.height }
  tab.scroll_by(css(".radio"), 0.0, middle_of(tab, "Call {caller.title}").y - edge)
  at = middle_of(tab, "Call {caller.title}") + xy(0.0, if is_at_top { 10.0 } else { -10.0 })
  click_at(tab, at, on: ".radio", by_finger: true)
  expect is_in_view(tab, "[data-caller={caller.name}] blockquote", ".radio")

  finger = BoundingBox { x: at.x - 20.0, y: at.y - 20.0, width: 40.0, height: 40.0 }
  buttons = css(".radio li button")
  expect tab.count(buttons) == 0 or not tab.bounding_boxes(buttons).any(it => it.overlaps(finger))

  // "Back to the sky" still has the focus.
  tab.press("enter")
  expect tab.count(css(".radio")) == 0
}

test "in any window and from any scroll, an answer is in view, and no other Call is under the finger" {
  set_time_limit(120s)
  (across, down) = each((320, 568), (568, 320), (844, 390), (390, 664), (1384, 800))
  tab = on_touch_screen(across, down)
  is_at_top = each(true, false)
  for caller in each([Caller.mother, :benedek], [Caller.benedek, :mother]) {
    expect_answer_in_view(tab, caller, is_at_top)
  }
}

test "so are the answers of those who come into range later, down to the battery's last call" {
  set_time_limit(120s)
  (across, down) = each((320, 568), (568, 320))
  tab = on_touch_screen(across, down, day: 2)
  tab.press("p")
  is_at_top = each(true, false)
  for (caller, time) in [(Caller.tomas, "2:40 pm"), (:ilka, "3:40 pm"), (:stranger, "4:30 pm")] {
    fly_until(tab, time)
    expect_answer_in_view(tab, caller, is_at_top)
  }
}

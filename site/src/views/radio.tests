import test_tabs { css, wait }
import ../helpers { height, take_off, text_of }

with test_tabs

test "she can call those in range, and is told where the others are" {
  tab = take_off()
  tab.click("Radio")
  expect text_of(tab, "#battery") == "The battery will last for 3 more calls."
  expect not tab.is_disabled("Call Mother") and not tab.is_disabled("Call Old Benedek")

  // She's at (11, 37), and he's at (58, 28).
  expect text_of(tab, "[data-caller=tomas] .static") == "Out of range, 48 km east"
}

test "a call uses the battery once, and changes a future" {
  tab = take_off()
  tab.click(css("[data-village=alder_end] > button"))
  tab.press("r")
  tab.double_click("Call Mother")
  expect tab.has_text(css("[data-caller=mother] blockquote"), "Have you got your good socks?")
  expect text_of(tab, "#battery") == "The battery will last for 2 more calls."
  tab.click("Back to the sky")
  expect tab.has_text(css(".future"), "on Sundays she came up with me")
  expect tab.has_text(css(".future"), "Because you radioed Mother")
}

test "time stands still on the radio, and goes on when Escape closes it" {
  tab = take_off()
  tab.click("Radio")
  wait(5s)
  expect height(tab) == 600
  tab.press("escape")
  wait(1s)
  expect height(tab) == 570
}

test "after three calls the battery is flat, even for someone who comes into range" {
  set_time_limit(120s)
  tab = take_off()
  tab.click("Hurry")
  wait(12s)
  tab.click("Radio")
  for name in ["Mother", "Old Benedek", "Tomas"] { tab.click("Call {name}") }
  expect text_of(tab, "#battery") == "The battery is flat."
  tab.press("escape")
  wait(32s)
  tab.click("Radio")
  expect tab.is_disabled("Call a stranger")
}

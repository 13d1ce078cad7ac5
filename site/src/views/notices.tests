import test_tabs { css, wait }
import ../helpers/page { click_at, middle_of, take_off, text_of }

with test_tabs

test "a notice goes by itself" {
  tab = take_off()
  tab.click("Hurry")
  wait(6s)
  tab.click("Pause")
  expect text_of(tab, ".notices p") == "Out of the haze: the wild horses."
  wait(8s)
  expect tab.count(css(".notices p")) == 0
}

test "the last flight's losses aren't announced in the next" {
  tab = take_off()
  tab.click("Circle")
  tab.click("Hurry")
  wait(4750ms)
  expect tab.count(css(".notices p")) == 2
  wait(500ms)
  tab.click("Fly this day again")
  expect tab.count(css(".notices p")) == 0
}

test "a click goes through a notice to the map" {
  tab = take_off()
  tab.click("Hurry")
  wait(6s)
  tab.press("p")
  before = text_of(tab, "#situation")
  click_at(tab, middle_of(tab, css(".notices p")))
  expect text_of(tab, "#situation") != before
}

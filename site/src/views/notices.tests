import test_tabs { css, wait }
import ../helpers/page { take_off, text_of }

with test_tabs

test "a notice goes by itself" {
  tab = take_off()
  tab.click("Hurry")
  wait(6s)
  tab.click("Pause")
  expect text_of(tab, ".notices p") == "Out of the haze: the wild horses."
  wait(8s)
  expect tab.count(css(".notices p")) == 0
}

test "the last flight's losses aren't announced in the next" {
  tab = take_off()
  tab.click("Circle")
  tab.click("Hurry")
  wait(4750ms)
  expect tab.count(css(".notices p")) == 2
  wait(500ms)
  tab.click("Fly this day again")
  expect tab.count(css(".notices p")) == 0
}

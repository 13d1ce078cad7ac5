import test_tabs { BrowserTab, css, open_tab, wait }
import ../helpers { open_day_one, take_off, text_of }

with test_tabs

fn come_down(tab: BrowserTab, is_at_home: Bool) {
  tab.click("Hurry")
  if is_at_home {
    tab.click(css("[data-village=alder_end] > button"))
    tab.click("Land here")
  } else {
    tab.click("Circle")
  }

  wait(if is_at_home { 2s } else { 6s })
}

test "each life is shelved once, and is still there after a reload" {
  tab = take_off()
  come_down(tab, true)
  expect text_of(tab, "#lives") == "You have lived 1 of 27 lives: Keeper of the shop."
  for is_at_home in [false, true] {
    tab.click("Fly this day again")
    come_down(tab, is_at_home)
  }

  tab.reload()
  expect text_of(tab, "#lives")
    == "You have lived 2 of 27 lives: Keeper of the shop, The woman in the field."
}

test "the day's link gives its weather" {
  tab = open_day_one()
  expect tab.count(css("#lives")) == 0
  expect tab.attribute(css(".shelf a"), "href") == "?day=1"
}

test "a day that makes no sense is replaced with one that does" {
  tab = open_tab("/?day={each("-3", "stork", "99999999999999999999")}")
  number = text_of(tab, ".shelf a").strip_prefix("day ")?.to_int() else 0
  expect 1 <= number <= 9999
}

import test_tabs { BrowserTab, css, open_blank_tab, wait }
import ./helpers { come_down_in_a_field, open_page, text_of }

with test_tabs

// The address that the shelf gives for the day.
fn shelf_link(tab: BrowserTab) -> Text {
  "/{tab.attribute(css(".shelf a"), "href") else panic("the shelf has no link")}"
}

test "after flying another day, a reload gives that day's weather, and Back doesn't give the old" {
  tab = open_page("/?day=77")
  tab.click("Take off")
  come_down_in_a_field(tab)
  tab.click("Fly another day")
  (address, wind) = (tab.address(), text_of(tab, "#wind"))
  expect address != "/?day=77"

  tab.reload()
  expect shelf_link(tab) == address and text_of(tab, "#wind") == wind
  tab.back()
  expect tab.address() != "/?day=77"
}

import test_tabs { BrowserTab, css, wait }
import ./helpers/flights { following_until }
import ./helpers/page {
  choose, come_down, height, is_lit, open_day, open_page, text_of, wait_until,
}
import ./rules/foresight { arrival_tick }
import ./story/figures { clock }

with test_tabs

test "a minute passes in a second, or four in a hurry, and none in a pause" {
  tab = page.take_off()
  tab.click("Circle")
  wait(2s)
  expect height(tab) == 540 and text_of(tab, "#time") == "2:02 pm"
  expect text_of(tab, "#situation") == "There's no rising air here, and you're sinking."
  tab.press("h")
  wait(1s)
  expect height(tab) == 420 and text_of(tab, "#time") == "2:06 pm"
  tab.press("p")
  wait(5s)
  expect height(tab) == 420
}

test "she doesn't sink while the tab is hidden" {
  tab = page.take_off()
  tab.click("Circle")
  wait(1s)
  tab.hide()
  wait(1m)
  tab.show()
  wait(250ms)

  // The hidden minute counts as a quarter of a second, so that's 45 ticks in all.
  expect height(tab) == 555
}

test "following the storks climbs to the top of their thermal" {
  tab = page.take_off()
  wait(8s)
  expect text_of(tab, "#situation") == "Climbing with the storks, to 1050 m."
  wait(6s)
  expect text_of(tab, "#situation") == "At the top, waiting for the storks to move on."
  expect height(tab) == 1050
}

// The address that the shelf gives for the day.
fn shelf_link(tab: BrowserTab) -> Text {
  "/{tab.attribute(css(".shelf a"), "href") else panic("the shelf has no link")}"
}

test "after flying another day, a reload gives that day's weather, and Back doesn't give the old" {
  set_time_limit(120s)
  tab = open_day(5)
  tab.visit("/?day=77")
  tab.click("Take off")
  come_down(tab, :in_a_field)
  tab.click("Fly another day")
  (address, wind) = (tab.address(), text_of(tab, "#wind"))
  expect address != "/?day=77"

  tab.reload()
  expect shelf_link(tab) == address and text_of(tab, "#wind") == wind
  tab.back()
  expect tab.address() == "/?day=5"
}

test "the address stays as typed until take-off, and from then on names the day that's flown" {
  set_time_limit(120s)
  typed = each("/", "/?day=77", "/?day=077", "/?day=stork", "/?day=10000")
  tab = open_page(typed)
  wait(1s)
  expect tab.address() == typed

  first_day = shelf_link(tab)
  tab.click("Take off")
  expect tab.address() == first_day
  come_down(tab, :in_a_field)
  expect tab.address() == first_day

  tab.click(each("Fly this day again", "Fly another day"))
  at_take_off = tab.address()
  come_down(tab, :in_a_field)
  expect at_take_off == shelf_link(tab)
}

test "the address can ask for the last day, 9999" {
  tab = open_day(9999)
  expect text_of(tab, "#wind") == "13 km/h from the north-west"
  tab.click("Take off")
  expect tab.address() == "/?day=9999"
  expect text_of(tab, ".tally") == "12 open, 0 slipping away, 0 gone"
}

test "no take-off adds a step to Back, or drops the rest of the address" {
  set_time_limit(120s)
  tab = open_day(5)
  tab.visit("/?from=ilka&day=stork")
  tab.click("Take off")
  come_down(tab, :in_a_field)
  tab.click("Fly another day")
  expect tab.address().contains("from=ilka") and not tab.address().contains("stork")
  tab.back()
  expect tab.address() == "/?day=5"
}

test "if she chooses High Teasel at 3:55 and touches nothing more, she lands there" {
  set_time_limit(120s)
  tab = page.take_off()
  tab.click("Hurry")
  wait_until(tab, "3:55 pm")
  expect is_lit(tab, :high_teasel)
  choose(tab, :high_teasel, by: "Land here")
  wait(8s)
  expect text_of(tab, ".memoir h2") == "Shepherd" and text_of(tab, "#time") == "4:16 pm"

  // She never came within 9 km of them.
  expect text_of(tab, ".flight").contains("I watched the wild horses running")
  expect not text_of(tab, ".flight").contains("shadow")
}

// Between them, these glides take up most of the afternoon.
test "whenever she chooses a village in reach and touches nothing more, she lands there" {
  set_time_limit(120s)
  var flight = following_until(1, each(600, 1800, 3000, 4500, 5400, 6300))
  village = Village.all
      .filter(it => flight.journey.prospect(it) == :in_reach)
      .max_by(it => arrival_tick(flight, it))
    else panic("no village is in reach")

  tab = page.take_off()
  tab.click("Hurry")
  wait_until(tab, clock(flight.glider().tick))
  choose(tab, village, by: "Land here")
  wait(10s)
  expect text_of(tab, "#time") == clock(arrival_tick(flight, village))
  expect text_of(tab, ".life").contains(village.title) and tab.count(css(".memoir li")) == 11
}

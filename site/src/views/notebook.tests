import test_tabs { css, wait }
import ../helpers { click_map, study_map, take_off, text_of }

with test_tabs

test "at take-off all twelve lives are open, and only home is named or in reach" {
  tab = take_off()
  expect tab.count(css(".villages li")) == 12 and tab.count(css(".laments p")) == 0
  expect text_of(tab, ".in-reach .name") == "Alder End Keeper of the shop"
  expect text_of(tab, ".in-reach .prospect") == "In reach"

  // She's at (11, 37), and Weir is at (30, 13).
  expect text_of(tab, "[data-village=weir] span")
    == "Somewhere with a mill wheel|31 km north-east|Too low"
}

test "a village's page gives its future, and what each part of it depends on" {
  tab = take_off()
  tab.click(css("[data-village=alder_end] > button"))
  expect tab.has_text(css(".future"), "I was back in Alder End before anyone had found my note")
  expect tab.texts(css(".future small")) == [
    "If you land before 3:00 pm",
    "Something you haven't seen would change this",
    "A call to Mother would change this",
  ]

  tab.click("Land here")
  expect tab.is_disabled("On your way")
  expect text_of(tab, "#situation").starts_with("Gliding in to land at Alder End")
  tab.click(css("[data-village=alder_end] > button"))
  expect tab.count(css(".future")) == 0
}

test "the forecast goes by when she'd land, and not by the time now" {
  tab = take_off()
  tab.click(css("[data-village=alder_end] > button"))
  wait(6s)
  tab.click("Circle")
  tab.click("Hurry")
  wait(11s)

  // Home is 440 ticks upwind of the thermal, and braking takes 100 more, which is 18 minutes in
  // all.
  expect text_of(tab, "#time") == "2:50 pm"
  expect tab.has_text(css(".future"), "Because you'd land after 3:00 pm")
}

test "a click on a village in the haze opens its page, which keeps its secret" {
  tab = take_off()
  study_map(tab)
  click_map(tab, 52.0, 36.0)
  expect text_of(tab, "[data-village=damson] .future p")
    == "Fly closer, or higher, to see what life would be there."
  expect not tab.has_text(css("body"), "Damson")
}

test "home is mourned once as she leaves it behind, and other villages come out of the haze" {
  set_time_limit(120s)
  tab = take_off()
  tab.click("Hurry")
  wait(10s)
  home = "There was a moment when I could no longer have turned back to Alder End, and I was looking the other way."
  expect tab.texts(css(".laments span")) == [home]
  expect tab.count(css(".notices p", text: home)) == 1
  expect tab.count(css("[data-village=alder_end]")) == 0

  wait(6s)
  expect tab.has_text(css(".notices"), "Out of the haze: Damson.")
  expect text_of(tab, "[data-village=damson] .name") == "Damson Grower of plums"
  expect tab.texts(css(".laments span")).count(line => line == home) == 1
}

test "the latest loss is at the top, with its time" {
  tab = take_off()
  tab.click("Circle")
  tab.click("Hurry")
  wait(4750ms)

  // Home is 126 m of height away, so it's the last to go, at tick 475.
  expect tab.texts(css(".laments time"))[0] == "2:15 pm"
  expect tab.texts(css(".laments span"))[0].contains("Alder End")
  expect tab.count(css(".laments p")) == 12 and tab.count(css(".villages li")) == 0
}

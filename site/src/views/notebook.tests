import test_tabs { BrowserTab, css, wait }
import ../helpers/page {
  call_benedek, choose, click_at, click_row, fly_to_the_end, fly_until, height, is_in_view,
  on_whole_map, paused_at_take_off, prospect_of, study_map, take_off, text_of,
}

with test_tabs

test "at take-off all twelve lives are open, and only home is named or in reach" {
  tab = take_off()
  expect tab.count(css(".villages li")) == 12 and tab.count(css(".laments p")) == 0
  expect text_of(tab, ".in-reach .name") == "Alder End Keeper of the shop"
  expect text_of(tab, ".in-reach .prospect") == "In reach"

  // She's at (11, 37), and Weir is at (30, 13).
  expect text_of(tab, "[data-village=weir] span")
    == "Somewhere with a mill wheel|31 km north-east|2 climbs, down at 2:50 pm"
}

test "a village's page gives its future, and what each part of it depends on" {
  tab = take_off()
  click_row(tab, :alder_end)
  expect tab.has_text(css(".future"), "I was back in Alder End before anyone had found my note")
  expect tab.texts(css(".future small")) == [
    "If you land before 3:00 pm",
    "Something you haven't seen would change this",
    "A call to Mother would change this",
  ]

  tab.click("Land here")
  expect tab.is_disabled("On your way")
  expect text_of(tab, "#situation").starts_with("Gliding in to land at Alder End")
  click_row(tab, :alder_end)
  expect tab.count(css(".future")) == 0
}

test "the forecast goes by when she'd land, and not by the time now" {
  tab = take_off()
  click_row(tab, :alder_end)
  wait(6s)
  tab.click("Circle")
  tab.click("Hurry")
  wait(11s)

  // Home is 440 ticks upwind of the thermal, and braking takes 100 more, which is 18 minutes in
  // all.
  expect text_of(tab, "#time") == "2:50 pm"
  expect tab.has_text(css(".future"), "Because you'd land after 3:00 pm")
}

test "a click on a village in the haze opens its page, which keeps its secret" {
  tab = take_off()
  study_map(tab)
  click_at(tab, on_whole_map(52.0, 36.0))
  expect text_of(tab, "[data-village=damson] .future p")
    == "Fly closer, or higher, to see what life would be there."
  expect not tab.has_text(css("body"), "Damson")
}

test "home is mourned once as she leaves it behind, and other villages come out of the haze" {
  set_time_limit(120s)
  tab = take_off()
  tab.click("Hurry")
  wait(10s)
  home = "There was a moment when I could no longer have turned back to Alder End, and I was looking the other way."
  expect tab.texts(css(".laments span")) == [home]
  expect tab.count(css(".notices p", text: home)) == 1
  expect tab.count(css("[data-village=alder_end]")) == 0

  wait(6s)
  expect tab.has_text(css(".notices"), "Out of the haze: Damson.")
  expect text_of(tab, "[data-village=damson] .name") == "Damson Grower of plums"
  expect tab.texts(css(".laments span")).count(line => line == home) == 1
}

test "the latest loss is at the top, with its time" {
  tab = take_off()
  tab.click("Circle")
  tab.click("Hurry")
  wait(4750ms)

  // Home is 126 m of height away, so it's the last to go, at tick 475.
  expect tab.texts(css(".laments time"))[0] == "2:15 pm"
  expect tab.texts(css(".laments span"))[0].contains("Alder End")
  expect tab.count(css(".laments p")) == 12 and tab.count(css(".villages li")) == 0
}

test "on day 1 each row gives its way, and a click on the orchards lands her there at that time" {
  set_time_limit(120s)
  tab = paused_at_take_off(1)
  expect prospect_of(tab, :alder_end) == "In reach"
  expect prospect_of(tab, :damson) == "2 climbs, down at 2:52 pm"
  expect prospect_of(tab, :saint_orrin) == "2 climbs, down at 3:21 pm"
  expect prospect_of(tab, :ochre) == "9 climbs, down at 6:46 pm"
  expect prospect_of(tab, :reedwater) == "No way that you know of"
  expect tab.texts(css(".prospect")).count(it => it.starts_with("No way")) == 1

  tab.click("Whole map")
  wait(4s)
  click_at(tab, on_whole_map(52.0, 36.0))
  expect text_of(tab, "#situation")
    == "Paused. Gliding to a thermal, bound for the village. Down at 2:52 pm."
  fly_until(tab, "2:20 pm")
  expect prospect_of(tab, :damson) == "1 climb, down at 2:52 pm"
  fly_until(tab, "2:45 pm")
  expect prospect_of(tab, :damson) == "In reach" and tab.is_disabled("On your way")
  expect fly_to_the_end(tab) == "Grower of plums, 2:52 pm"
}

test "Old Benedek shows her more ways, and on the one to the red clay she sees the wild horses" {
  set_time_limit(120s)
  tab = paused_at_take_off(1)
  call_benedek(tab)
  expect prospect_of(tab, :reedwater).ends_with(", down at 3:34 pm")
  expect prospect_of(tab, :ochre) == "4 climbs, down at 4:03 pm"
  choose(tab, :ochre, by: "Fly there")
  expect fly_to_the_end(tab) == "Painter of jars, 4:03 pm"
  expect text_of(tab, ".life").contains("Ochre")
  expect text_of(tab, ".flight").contains("the wild horses")
}

test "the row goes on giving her own way, until she chooses the village again" {
  set_time_limit(120s)
  tab = paused_at_take_off(1)
  choose(tab, :farthing_light, by: "Fly there")
  call_benedek(tab)
  expect prospect_of(tab, :farthing_light) == "7 climbs, down at 4:58 pm"
  tab.click("Fly there")
  expect prospect_of(tab, :farthing_light) == "5 climbs, down at 4:50 pm"
  expect fly_to_the_end(tab).ends_with(", 4:50 pm")
  expect text_of(tab, ".life").contains("Farthing Light")
}

test "a village with no way is chosen as ever, and she comes down in a field" {
  set_time_limit(120s)
  tab = paused_at_take_off(77)
  expect tab.texts(css(".prospect")).count(it => it == "No way that you know of") == 8
  choose(tab, :high_teasel, by: "Head that way, too low")
  expect tab.is_disabled("On your way") and tab.count(css("#situation.urgent")) == 1
  expect fly_to_the_end(tab).ends_with(", 2:20 pm") and tab.count(css(".memoir li")) == 12
}

test "on day 77, following the storks until 2:40 gives every village a way" {
  set_time_limit(120s)
  tab = paused_at_take_off(77)
  fly_until(tab, "2:40 pm")
  expect height(tab) == 923 and tab.count(css(".prospect")) == 12
  expect not tab.has_text(css(".villages"), "No way")
  expect prospect_of(tab, :high_teasel) == "3 climbs, down at 4:24 pm"
}

test "a way that comes to light can be chosen, though she's heading for that village already" {
  tab = paused_at_take_off(1)
  choose(tab, :reedwater, by: "Head that way, too low")
  call_benedek(tab)
  tab.click("Fly there")
  expect text_of(tab, "#situation").ends_with("Down at 3:34 pm.")
}

test "the life that's offered goes by the way's landing, and circling leaves the way" {
  set_time_limit(120s)
  tab = paused_at_take_off(1)
  fly_until(tab, "3:25 pm")
  click_row(tab, :damson)
  expect height(tab) == 378 and prospect_of(tab, :damson) == "1 climb, down at 3:51 pm"
  expect tab.texts(css(".future small"))[0] == "Because you'd land after 3:45 pm"
  tab.click("Fly there")
  tab.click("Circle")
  expect fly_to_the_end(tab).ends_with(", 5:20 pm") and tab.count(css(".memoir li")) == 12
}

test "on day 20, a thermal that she only felt takes her home" {
  set_time_limit(120s)
  tab = paused_at_take_off(20)
  fly_until(tab, "2:40 pm")
  expect height(tab) == 490 and prospect_of(tab, :alder_end).ends_with(", down at 3:45 pm")
  choose(tab, :alder_end, by: "Fly there")
  expect fly_to_the_end(tab).ends_with(", 3:45 pm") and text_of(tab, ".life").contains("Alder End")
}

fn slipping_rows(tab: BrowserTab) -> List<Text> { tab.texts(css("li:has(.slipping) .name")) }

test "home is slipping away at 2:30, and choosing it takes the warning off while she's paused" {
  set_time_limit(120s)
  tab = paused_at_take_off(1)
  fly_until(tab, "2:27 pm")
  expect text_of(tab, ".tally") == "12 open, 0 slipping away, 0 gone" and tab.is_disabled("0 gone")
  expect slipping_rows(tab) == []

  fly_until(tab, "2:30 pm")
  expect height(tab) == 740 and slipping_rows(tab) == ["Alder End The one who opens gates"]
  expect text_of(tab, ".villages .slipping") == "Slipping away"
  expect prospect_of(tab, :alder_end) == "1 climb, down at 3:07 pm"

  choose(tab, :alder_end, by: "Fly there")
  expect tab.count(css("[data-village=alder_end] .slipping")) == 0
  expect fly_to_the_end(tab) == "The one who opens gates, 3:07 pm"
  expect not text_of(tab, ".memoir").lower_ascii().contains("slipping away")
}

test "on a phone the counts show without scrolling, and the last leads to what's gone" {
  set_time_limit(120s)
  tab = paused_at_take_off(1)
  tab.resize(360, 700)
  fly_until(tab, "3:10 pm")
  expect height(tab) == 828 and text_of(tab, ".tally") == "11 open, 2 slipping away, 1 gone"
  expect is_in_view(tab, ".tally", "aside") and not is_in_view(tab, ".laments p", "aside")
  expect slipping_rows(tab) == ["Somewhere with a mill wheel", "Somewhere with bells"]
  expect prospect_of(tab, :reedwater) == "No way that you know of"

  if each(false, true) { tab.click("1 gone") } else { tab.press_in("1 gone", "enter") }
  wait(1s)
  expect is_in_view(tab, ".laments p", "aside") and text_of(tab, ".laments p").contains("Alder End")
  expect tab.is_focused(css(".laments")) and tab.address() == "/?day=1"
}

test "How to fly explains the notebook's words, and all of it fits the smallest windows" {
  set_time_limit(120s)
  tab = paused_at_take_off(1)
  fly_until(tab, "2:30 pm")
  click_row(tab, :farthing_light)
  tab.click("How to fly")
  for words in ["Fly there", "No way that you know of", "Slipping away"] {
    expect tab.has_text(css(".help"), words) and tab.has_text(css(".villages"), words)
  }

  for (across, down) in [(320, 568), (568, 320)] {
    tab.resize(across, down)
    expect not tab.overflows_horizontally(css("html, aside, .tally, .villages li > button"))
  }
}

import test_tabs { BrowserTab, css, wait }
import ../helpers/page {
  choose, click_at, click_row, color_of, come_down, download, fly_to_the_end, fly_until, height,
  is_lit, on_whole_map, paused_at_take_off, study_map, take_off, text_of,
}
import ../rules/atlas { Place, all_places }

with test_tabs

test "a village that's shown in reach is landed in, and the memoir tells the future that it offered" {
  set_time_limit(120s)
  tab = take_off()
  tab.click("Hurry")
  wait(17s)
  expect is_lit(tab, :damson)
  choose(tab, :damson, by: "Land here")
  wait(4s)
  expect height(tab) == 0 and text_of(tab, ".memoir h2") == "Grower of plums"
  expect text_of(tab, ".life")
    .starts_with("It was {text_of(tab, "#time")}. The pickers were still up")
  expect text_of(tab, ".flight").contains("I watched the wild horses running")

  laments = tab.texts(css(".memoir li"))
  expect laments.size == 11 and laments[0].contains("turned back to Alder End")
  expect tab.count(css(".memoir li.nameless")) == 10
  expect not tab.has_text(css("body"), "Honeyford")
}

test "she can change her mind as she spirals down" {
  tab = take_off()
  choose(tab, :alder_end, by: "Land here")
  wait(4500ms)
  expect text_of(tab, "#situation") == "Spiraling down into Alder End."
  tab.click("Follow the storks")
  wait(9s)
  expect text_of(tab, "#situation") == "Climbing with the storks, to 1050 m."
}

test "running out of height ends in a field, with all twelve lives mourned" {
  tab = take_off()
  come_down(tab, :in_a_field)
  expect text_of(tab, ".life")
    .starts_with("It was 2:20 pm. I came down in a field, 2 km south-east of Alder End.")
  expect tab.count(css(".memoir li")) == 12
  expect tab.count(css(".controls")) == 0
}

test "flying the day again forgets the last flight, and keeps the weather" {
  tab = take_off()
  tab.click("Radio")
  tab.click("Call Mother")
  tab.press("escape")
  click_row(tab, :weir)
  come_down(tab, :in_a_field)
  tab.click("Fly this day again")
  expect tab.texts(css(".instruments dd")) == ["600 m", "2:00 pm", "13 km/h from the west"]
  expect tab.count(css(".villages li")) == 12 and tab.count(css(".laments p")) == 0
  expect tab.count(css(".future")) == 0
  wait(1s)
  expect height(tab) == 570
  tab.press("r")
  expect not tab.is_disabled("Call Mother")
}

test "another day has other weather" {
  tab = take_off()
  come_down(tab, :at_home)
  tab.click("Fly another day")
  expect height(tab) == 600 and text_of(tab, "#wind") != "13 km/h from the west"
}

test "the memoir can be kept as a file" {
  tab = take_off()
  come_down(tab, :at_home)
  text = download(tab).text()
  expect tab.downloads().size == 1
  expect text.starts_with("Keeper of the shop\n\nI left Alder End on the day that the storks did.")
  expect text.ends_with(tab.texts(css(".memoir li")).join("\n") + "\n")
}

test "the page, the file and the shelf have the same words, and name just what she saw" {
  set_time_limit(120s)
  tab = take_off()
  tab.click("Hurry")
  wait(6s)

  // She has seen the horses by now. Turning for the western edge shows her nothing more.
  study_map(tab)
  click_at(tab, on_whole_map(1.0, 50.0))
  tab.click("Pause")
  wait(9s)
  shown = tab.texts(css(".memoir h2, .memoir > p, .memoir h3"))
    + [tab.texts(css(".memoir li")).join("\n")]
  expect download(tab).text() == shown.join("\n\n") + "\n" and tab.downloads().size == 1
  expect text_of(tab, "#lives i") == shown[0]

  named = all_places().filter(place => tab.has_text(css("body"), place.title()))
  expect named == [Place.village(:alder_end), :sight(:horses)]
}

test "the haze is back over the country for the next flight" {
  set_time_limit(120s)
  tab = take_off()
  study_map(tab)
  fields = on_whole_map(34.0, 46.0)
  hazy = color_of(tab, fields)
  tab.click("Pause")
  tab.click("Hurry")
  wait(17s)
  expect color_of(tab, fields) != hazy

  tab.click("Circle")
  wait(9s)
  tab.click("Fly this day again")
  study_map(tab)
  expect color_of(tab, fields) == hazy
}

const silence = "I never switched the radio on."

// A village that's been mourned has no row, so it can only be chosen on the map.
fn choose_home_on_map(tab: BrowserTab) {
  tab.click("Whole map")
  wait(4s)
  click_at(tab, on_whole_map(9.0, 36.0))
}

fn paused_at_ten_past_three() -> BrowserTab {
  tab = paused_at_take_off(1)
  fly_until(tab, "3:10 pm")
  tab
}

fn expect_meant(tab: BrowserTab, place: Str) {
  expect text_of(tab, ".flight").ends_with("{silence} For a while I meant to land at {place}.")
  expect text_of(tab, ".memoir").split_text("meant to land").list().size == 2
}

fn expect_nothing_meant(tab: BrowserTab) {
  expect text_of(tab, ".flight").ends_with(silence)
  expect not tab.has_text(css(".memoir"), "meant to land")
}

test "the signalwoman meant to land at Damson, on the page, in the file and on the shelf" {
  set_time_limit(240s)
  tab = paused_at_ten_past_three()
  choose(tab, :damson)
  fly_until(tab, "3:12 pm")
  expect text_of(tab, "[data-village=nine_points] .name") == "Somewhere with trains"
  choose(tab, :nine_points)
  expect fly_to_the_end(tab) == "Signalwoman, 4:04 pm"
  expect_meant(tab, "Damson")
  laments = tab.texts(css(".memoir li"))
  expect laments.size == 11 and laments.count(it => it.contains("plum")) == 1
  file = download(tab).text()
  expect file.contains("{silence} For a while I meant to land at Damson.\n\nIt was 4:04 pm.")

  // The next flight starts with nothing meant.
  tab.click("Fly this day again")
  tab.press("p")
  expect fly_to_the_end(tab) == "The woman in the field, 7:16 pm"
  expect_nothing_meant(tab)

  tab.reload()
  tab.click("Signalwoman")
  expect_meant(tab, "Damson")
  expect download(tab).text() == file
}

test "a minute's thought of Damson adds its sentence, and changes no other word" {
  set_time_limit(240s)
  tab = paused_at_ten_past_three()
  choose(tab, :damson)
  fly_until(tab, "3:11 pm")
  tab.click("Follow the storks")
  expect fly_to_the_end(tab) == "The woman in the field, 7:16 pm"
  expect tab.has_text(css(".life"), "9 km east of Vesper")
  expect_meant(tab, "Damson")
  with_sentence = download(tab).text()

  // Opening a row isn't choosing it.
  tab.click("Fly this day again")
  tab.press("p")
  click_row(tab, :damson)
  _ = fly_to_the_end(tab)
  expect_nothing_meant(tab)
  expect download(tab).text()
    == with_sentence.replace(" For a while I meant to land at Damson.", "")
}

test "there's no sentence if she settles in the only village that she made for" {
  tab = paused_at_take_off(1)
  choose(tab, :alder_end)
  expect fly_to_the_end(tab) == "Keeper of the shop, 2:06 pm"
  expect_nothing_meant(tab)
}

test "of two villages that she made for, the sentence is about the later" {
  set_time_limit(120s)
  tab = paused_at_ten_past_three()
  expect text_of(tab, ".laments time") == "2:37 pm"
  choose_home_on_map(tab)
  expect text_of(tab, "#situation").contains("You've lost Alder End for good")
  fly_until(tab, "3:11 pm")
  choose(tab, :damson)
  fly_until(tab, "3:12 pm")
  tab.click("Circle")
  expect fly_to_the_end(tab) == "The woman in the field, 3:37 pm"
  expect tab.has_text(css(".life"), "4 km west of Damson")
  expect_meant(tab, "Damson")
}

test "the village that she settled in is left aside, and one that was gone for good still counts" {
  set_time_limit(120s)
  tab = paused_at_ten_past_three()
  choose(tab, :damson)
  fly_until(tab, "3:11 pm")
  choose_home_on_map(tab)
  fly_until(tab, "3:12 pm")
  choose(tab, :damson)
  expect fly_to_the_end(tab) == "Grower of plums, 3:19 pm"
  expect_meant(tab, "Alder End")
}

test "a choice that's undone within the same pause leaves no sentence" {
  set_time_limit(120s)
  tab = paused_at_ten_past_three()
  choose_home_on_map(tab)
  expect text_of(tab, "#situation").contains("You've lost Alder End for good")
  wait(2s)
  choose(tab, :damson)
  expect fly_to_the_end(tab) == "Grower of plums, 3:18 pm"
  expect_nothing_meant(tab)
}

test "a village that she made for and never saw has its sentence, but isn't named" {
  set_time_limit(120s)
  tab = paused_at_take_off(1)
  choose(tab, :nine_points)
  fly_until(tab, "2:01 pm")
  choose(tab, :alder_end)
  expect fly_to_the_end(tab).starts_with("Keeper of the shop")
  expect_meant(tab, "a village that I never saw")
  expect not tab.has_text(css("body"), "Nine Points")
    and not download(tab).text().contains("Nine Points")
}

import test_tabs { BrowserTab, css, wait }
import ../helpers { click_map, height, pixel, study_map, take_off, text_of }
import ../rules/atlas { Place, all_places }

with test_tabs

fn land_at_home() -> BrowserTab {
  tab = take_off()
  tab.click(css("[data-village=alder_end] > button"))
  tab.click("Land here")
  wait(8s)
  tab
}

test "a village that's shown in reach is landed in, and the memoir tells the future that it offered" {
  set_time_limit(120s)
  tab = take_off()
  tab.click("Hurry")
  wait(17s)
  tab.click(css("[data-village=damson].in-reach > button"))
  tab.click("Land here")
  wait(4s)
  expect height(tab) == 0 and text_of(tab, ".memoir h2") == "Grower of plums"
  expect text_of(tab, ".life")
    .starts_with("It was {text_of(tab, "#time")}. The pickers were still up")
  expect text_of(tab, ".flight").contains("I watched the wild horses running")

  laments = tab.texts(css(".memoir li"))
  expect laments.size == 11 and laments[0].contains("turned back to Alder End")
  expect tab.count(css(".memoir li.nameless")) == 10
  expect not tab.has_text(css("body"), "Honeyford")
}

test "she can change her mind on the way down" {
  tab = take_off()
  tab.click(css("[data-village=alder_end] > button"))
  tab.click("Land here")
  wait(4500ms)
  expect text_of(tab, "#situation") == "Spiraling down into Alder End."
  tab.click("Follow the storks")
  wait(9s)
  expect text_of(tab, "#situation") == "Climbing with the storks, to 1050 m."
}

test "running out of height ends in a field, with all twelve lives mourned" {
  tab = take_off()
  tab.click("Circle")
  tab.click("Hurry")
  wait(6s)
  expect text_of(tab, ".life")
    .starts_with("It was 2:20 pm. I came down in a field, 2 km south-east of Alder End.")
  expect tab.count(css(".memoir li")) == 12
  expect tab.count(css(".controls")) == 0
}

test "flying the day again forgets the last flight, and keeps the weather" {
  tab = take_off()
  tab.click("Radio")
  tab.click("Call Mother")
  tab.press("escape")
  tab.click("Circle")
  tab.click("Hurry")
  wait(6s)
  tab.click("Fly this day again")
  expect tab.texts(css(".instruments dd")) == ["600 m", "2:00 pm", "13 km/h from the west"]
  expect tab.count(css(".villages li")) == 12 and tab.count(css(".laments p")) == 0
  wait(1s)
  expect height(tab) == 570
  tab.press("r")
  expect not tab.is_disabled("Call Mother")
}

test "another day has other weather" {
  tab = land_at_home()
  tab.click("Fly another day")
  expect height(tab) == 600 and text_of(tab, "#wind") != "13 km/h from the west"
}

test "the memoir can be kept as a file" {
  tab = land_at_home()
  tab.click("Keep the memoir")
  [file] = tab.downloads() else panic("there should be one download")
  text = file.body.utf8_lossy()
  expect text.starts_with("Keeper of the shop\n\nI left Alder End on the day that the storks did.")
  expect text.ends_with(tab.texts(css(".memoir li")).join("\n") + "\n")
}

test "the page, the file and the shelf have the same words, and name just what she saw" {
  set_time_limit(120s)
  tab = take_off()
  tab.click("Hurry")
  wait(6s)

  // She has seen the horses by now. Turning for the western edge shows her nothing more.
  study_map(tab)
  click_map(tab, 1.0, 50.0)
  tab.click("Pause")
  wait(9s)
  tab.click("Keep the memoir")
  [file] = tab.downloads() else panic("there should be one download")
  shown = tab.texts(css(".memoir h2, .memoir > p, .memoir h3"))
    + [tab.texts(css(".memoir li")).join("\n")]
  expect file.body.utf8_lossy() == shown.join("\n\n") + "\n"
  expect text_of(tab, "#lives i") == shown[0]

  named = all_places().filter(place => tab.has_text(css("body"), place.title()))
  expect named == [Place.village(:alder_end), :sight(:horses)]
}

test "the haze is back over the country for the next flight" {
  set_time_limit(120s)
  tab = take_off()
  study_map(tab)
  (x, y) = pixel(34.0, 46.0)
  hazy = tab.color_at(css("canvas"), x, y)
  tab.click("Pause")
  tab.click("Hurry")
  wait(17s)
  expect tab.color_at(css("canvas"), x, y) != hazy

  tab.click("Circle")
  wait(9s)
  tab.click("Fly this day again")
  study_map(tab)
  expect tab.color_at(css("canvas"), x, y) == hazy
}

import test_tabs { BrowserTab, css, open_tab, role }
import ../helpers/page { Landing, choose, come_down, download, open_day, take_off, text_of }

with test_tabs

test "each life is shelved once, and is still there after a reload" {
  tab = take_off()
  come_down(tab, :at_home)
  expect text_of(tab, "#lives") == "You have lived 1 of 27 lives: Keeper of the shop."
  for landing in [Landing.in_a_field, :at_home] {
    tab.click("Fly this day again")
    come_down(tab, landing)
  }

  tab.reload()
  expect text_of(tab, "#lives")
    == "You have lived 2 of 27 lives: Keeper of the shop, The woman in the field."
}

test "the day's link gives its weather" {
  tab = open_day(1)
  expect tab.count(css("#lives")) == 0
  expect tab.attribute(css(".shelf a"), "href") == "?day=1"
}

test "a day that makes no sense is replaced with one that does" {
  tab = open_tab("/?day={each("-3", "stork", "99999999999999999999")}")
  number = text_of(tab, ".shelf a").strip_prefix("day ")?.to_int() else 0
  expect 1 <= number <= 9999
}

// All the words of the memoir that's in the notebook, or in the dialog.
fn words_in(tab: BrowserTab, part: Str) -> List<Text> {
  tab.texts(css("{part} > .memoir :is(h2, p, h3, li)"))
}

fn all_stored(tab: BrowserTab) -> List<(Text, Text?)> {
  tab.stored_keys(:local).map(key => (key, tab.stored(:local, key)))
}

test "after a reload, a title opens the same words and the same file, with their day" {
  set_time_limit(120s)
  tab = take_off()
  come_down(tab, :at_home)
  (words, file) = (words_in(tab, "aside"), download(tab))
  expect words[0] == "Keeper of the shop" and words[3].starts_with("It was 2:06 pm.")
  expect tab.count(css(".memoir li.nameless")) == 11

  tab.reload()
  tab.click("Keeper of the shop")
  expect text_of(tab, "#flown") == "Flown on day 1"
  expect words_in(tab, "dialog") == words and tab.count(css(".memoir li.nameless")) == 11
  expect download(tab) == file and tab.downloads().size == 2
  tab.click("Close")
  expect tab.count(css("dialog")) == 0
  tab.click("Take off")
  expect text_of(tab, "#situation") == "Following the storks to rising air."
}

test "living a life again replaces its memoir, and no other" {
  set_time_limit(120s)
  tab = take_off(day: 77)
  come_down(tab, :at_home)
  at_home = words_in(tab, "aside")
  tab.click("Fly this day again")
  come_down(tab, :in_a_field)

  tab.visit("/?day=1")
  tab.click("Take off")
  come_down(tab, :in_a_field)
  expect text_of(tab, "#lives")
    == "You have lived 2 of 27 lives: Keeper of the shop, The woman in the field."
  tab.click("The woman in the field")
  expect text_of(tab, "#flown") == "Flown on day 1"
  expect words_in(tab, "dialog") == words_in(tab, "aside")
  expect tab.has_text(css("dialog .flight"), "13 km/h from the west")
  expect tab.has_text(css("dialog .life"), "It was 2:20 pm.")

  tab.press("escape")
  tab.click("Keeper of the shop")
  expect text_of(tab, "#flown") == "Flown on day 77" and words_in(tab, "dialog") == at_home
}

test "reading by the keyboard, before take-off or after landing, leaves everything as it was" {
  set_time_limit(120s)
  tab = take_off()
  come_down(tab, :at_home)
  tab.visit("/?day=077")
  (across, down) = each((1384, 800), (320, 568))
  tab.resize(across, down)
  if each(false, true) {
    tab.click("Take off")
    come_down(tab, :in_a_field)
  }

  tab.focus("Keeper of the shop")
  (screen, stored, address) = (tab.screen(), all_stored(tab), tab.address())
  boxes = tab.bounding_boxes(css("canvas, h1, .shelf"))
  tab.press("enter")
  expect text_of(tab, "#flown") == "Flown on day 1"
  expect tab.bounding_boxes(css("canvas, h1, .shelf")) == boxes
  expect not tab.overflows_horizontally(css("dialog"))

  tab.press("escape")
  expect tab.screen() == screen and all_stored(tab) == stored and tab.address() == address
  expect tab.bounding_boxes(css("canvas, h1, .shelf")) == boxes
  expect tab.is_focused("Keeper of the shop")
}

test "a title from before memoirs were kept stays and counts, until she lives that life again" {
  set_time_limit(120s)
  tab = open_day(1)
  tab.store(:local, "lives", `{"titles":["Miller"]}`)
  tab.reload()
  expect text_of(tab, "#lives") == "You have lived 1 of 27 lives: Miller (its memoir wasn't kept)."
  tab.click("Take off")
  come_down(tab, :at_home)
  expect text_of(tab, "#lives")
    == "You have lived 2 of 27 lives: Miller (its memoir wasn't kept), Keeper of the shop."

  tab.store(:local, "lives", `{"titles":["The woman in the field","Miller"]}`)
  expect tab.has_text(css("#lives"), "The woman in the field (its memoir wasn't kept)")
  tab.click("Fly this day again")
  come_down(tab, :in_a_field)
  expect text_of(tab, "#lives")
    == "You have lived 2 of 27 lives: The woman in the field, Miller (its memoir wasn't kept)."
}

test "a shelved memoir keeps its own words, though the page would no longer write them" {
  tab = open_day(1)
  tab.store(:local, "lives", `{"titles":["Miller","Potter"]}`)
  tab.store(:local, "memoir/Potter", "\{damaged")
  tab.store(
    :local,
    "memoir/Miller",
    `{"day":9,"title":"Miller","flight":"Up.","life":"Down.","laments":[{"words":"Alas.","is_nameless":true}],"file":"As it was."}`,
  )
  tab.reload()
  expect text_of(tab, "#lives")
    == "You have lived 2 of 27 lives: Miller, Potter (its memoir wasn't kept)."
  tab.click("Miller")
  expect words_in(tab, "dialog")
    == ["Miller", "A memoir", "Up.", "Down.", "Places I could have landed", "Alas."]
  expect download(tab).body == "As it was.".bytes
}

test "two tabs that are flying at once each add to the same shelf" {
  set_time_limit(120s)
  (first, second) = (take_off(), take_off())
  choose(first, :alder_end, by: "Land here")
  first.click("Hurry")
  come_down(second, :in_a_field)
  for (reader, writer) in [(first, second), (second, first)] {
    expect text_of(reader, "#lives")
      == "You have lived 2 of 27 lives: Keeper of the shop, The woman in the field."
    reader.click(words_in(writer, "aside")[0])
    expect words_in(reader, "dialog") == words_in(writer, "aside")
  }
}

test "if storage is full, the page says so, the memoir downloads, and the shelf stays as it was" {
  set_time_limit(120s)
  tab = take_off()
  come_down(tab, :at_home)
  kept = words_in(tab, "aside")
  expect not tab.has_text(css("aside"), "couldn't be shelved")

  // The second flight is a new life, or the same one in other weather.
  tab.set_storage_full(true)
  tab.click("Fly another day")
  come_down(tab, each(Landing.all))
  expect tab.has_text(role(:alert), "This memoir couldn't be shelved")
  shown = words_in(tab, "aside")
  expect shown != kept and download(tab).text().contains(shown[2])

  for _ in 0..2 {
    expect text_of(tab, "#lives") == "You have lived 1 of 27 lives: Keeper of the shop."
    tab.click(css("#lives button"))
    expect words_in(tab, "dialog") == kept and text_of(tab, "#flown") == "Flown on day 1"
    tab.reload()
  }
}

test "once there's room again, the next memoir is shelved, and nothing is said" {
  set_time_limit(120s)
  tab = take_off()
  tab.set_storage_full(true)
  come_down(tab, :at_home)
  expect tab.has_text(css("aside"), "couldn't be shelved") and tab.count(css("#lives")) == 0
  tab.set_storage_full(false)
  tab.click("Fly this day again")
  come_down(tab, :in_a_field)
  expect not tab.has_text(css("aside"), "couldn't be shelved")
  expect text_of(tab, "#lives") == "You have lived 1 of 27 lives: The woman in the field."
}

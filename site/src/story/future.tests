import ../helpers/flights { over }
import ../rules/atlas { all_places }
import ../rules/day { Day }
import ../rules/hope { Lifelines }
import ../rules/sky { Sky, Thermal }

fn damson(journey: Journey, tick: Int) -> Future {
  future_in(journey, :damson, tick) else panic("she hasn't seen Damson")
}

test "the hour decides how she arrives" {
  journey = over(52, 36, 100)
  expect damson(journey, tick_at(15, 45) - 1).arrival
    .text()
    .starts_with("The pickers were still up their ladders in Damson,")
  expect damson(journey, tick_at(15, 45)).arrival
    .text()
    .starts_with("I landed in Damson after the picking")
}

test "what she has seen decides her work" {
  expect damson(over(52, 36, 100), 0).title == "Grower of plums"
  inspired = damson(over(43, 32, 900), 0)
  expect inspired.title == "Matchmaker"
  expect inspired.work.text().starts_with("Having seen the wedding from the air")
}

test "whom she has radioed decides her company" {
  var journey = over(52, 36, 100)
  expect journey.call(:benedek)
  expect damson(journey, 0).company.text().starts_with("I lived alone")
  expect journey.call(:tomas)
  expect damson(journey, 0).company.text().starts_with("Tomas arrived")
}

test "a village that she hasn't seen has no future yet, and a lament without its name" {
  expect future_in(over(9, 36, 100), :damson, 0) is none
  expect lament_for(over(9, 36, 100), :damson).text().starts_with("Each September")
  expect lament_for(over(52, 36, 100), :damson).text().ends_with("better in Damson.")
}

test "a tale names no place by itself, and has one @ just where a place is given to it" {
  tale = tale_of(Village.all[each(0..12)])
  with_place = [tale.early, tale.late, tale.inspired.words, tale.lament]
  without = [
    tale.plain.words,
    tale.alone,
    tale.together,
    tale.nameless_lament,
    tale.plain.title,
    tale.inspired.title,
  ]
  expect with_place.all(words => words.bytes.count(c => c == '@') == 1)
    and not without.any(words => words.has('@'))
  prose = (with_place.join(" ") + without.join(" ")).lower_ascii()
  for place in all_places() {
    expect not prose.contains(place.title().replace("the ", "").lower_ascii())
  }
}

test "no tale says where she meant to land, so that the memoir says it once at most" {
  tale = tale_of(each(Village.all))
  parts = [
    tale.early,
    tale.late,
    tale.plain.words,
    tale.inspired.words,
    tale.alone,
    tale.together,
    tale.lament,
    tale.nameless_lament,
  ]
  expect not parts.any(words => words.contains("meant to land"))
}

test "each village can be reached early, or late" {
  day = Day(each(1..=5))
  for village in Village.all {
    // Each thermal is cut short at the last tick from which she could glide in early, and brake.
    hurried = Sky {
      ..day.sky,
      thermals: day.sky.thermals.map(it => Thermal {
        ..it,
        dies: min(it.dies, late_tick(village) - day.sky.cost(it.at, village.at()) - 100),
      }),
    }

    expect not Lifelines(hurried, village.at()).is_lost(hurried, day.take_off().glider)
    expect day.sky.thermals.any(
      it => it.dies + it.top >= late_tick(village) and day.sky.cost(it.at, village.at()) <= it.top
    )
  }
}

import ./flight { Flight }
import ./navigator { can_land_in }

test "a day's number decides its weather" {
  expect Day(7) == Day(7)
  expect Day(7).sky != Day(8).sky
}

test "every day starts with all twelve endings possible, and only home in sight" {
  journey = Day(each(1..=40)).take_off()
  expect journey.losses.is_empty()
  expect journey.prospect(home) == :in_reach
  expect journey.seen == [:village(home)]
}

// slow/every-day.sh asks this of every day that the page can show.
fn villages_missed(number: Int) -> List<Village> {
  flight = Flight(Day(number))
  Village.all.filter(village => not can_land_in(flight, village))
}

test "a pilot who finds her own route from take-off lands in each of the twelve villages" {
  // The last seven once began with Saint Orrin or Weir a meter beyond any thermal's top.
  expect villages_missed(each(1, 2, 3, 4, 5, 6, 746, 1127, 4424, 5511, 6817, 6945, 8038)) == []
}

// The claim on Day.new covers only calls that return, so this shows that they do.
test "so does the pilot that the proof uses" {
  journey = Day(each(1, 220, 746, 1127)).take_off()
  expect Village.all.all(village => journey.can_get_to(village))
}

import ./flight { Flight }
import ./geometry { meter }
import ./navigator { can_land_in }

expect clock(0) == "2:00 pm"
expect clock(1799) == "2:59 pm"
expect clock(1950) == "3:05 pm"
expect tick_at(15, 5) == 1950

// Ten meters in a tick of two seconds is 18 km/h.
expect describe_wind(Wind { x: 1000 }) == "18 km/h from the west"
expect describe_wind(Wind { x: 600, y: 800 }) == "18 km/h from the north-west"
expect describe_wind(Wind { y: -500 }) == "9 km/h from the south"

expect describe_whereabouts(point_at(10, 10), point_at(13, 6)) == "5 km north-east"
expect describe_whereabouts(Point {}, Point { y: 300 * meter }) == "300 m south"
expect describe_whereabouts(Point {}, Point { x: -999 * meter }) == "999 m west"
expect describe_whereabouts(Point {}, Point { x: -1000 * meter }) == "1 km west"
expect describe_whereabouts(Point {}, Point { y: -2500 * meter }) == "3 km north"
expect describe_whereabouts(Point {}, Point {}) == "right here"

test "a day's number decides its weather" {
  expect Day(7) == Day(7)
  expect Day(7).sky != Day(8).sky
}

test "every day starts with all twelve endings possible, and only home in sight" {
  journey = Day(each(1..=40)).take_off()
  expect journey.losses.is_empty()
  expect journey.prospect(home) == :in_reach
  expect journey.seen == [:village(home)]
}

// slow/every-day.sh asks this of every day that the page can show.
fn villages_missed(number: Int) -> List<Village> {
  flight = Flight(Day(number))
  Village.all.filter(village => not can_land_in(flight, village))
}

test "a pilot who finds her own route from take-off lands in each of the twelve villages" {
  // The last seven once began with Saint Orrin or Weir a meter beyond any thermal's top.
  expect villages_missed(each(1, 2, 3, 4, 5, 6, 746, 1127, 4424, 5511, 6817, 6945, 8038)) == []
}

// The claim on Day.new covers only calls that return, so this shows that they do.
test "so does the pilot that the proof uses" {
  journey = Day(each(1, 220, 746, 1127)).take_off()
  expect Village.all.all(village => journey.can_get_to(village))
}

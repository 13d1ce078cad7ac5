import ../rules/atlas { Village }
import ../rules/day { Day }
import ./camera { framing, reach_of, whole_map }
import ./marks { captions_of, marks_of }
import ./room { patch_of_words }

// This stands in for the browser, with letters that are all 7 pixels wide.
fn marks_in(camera: Camera, flight: Flight) -> List<Mark> {
  marks_of(camera, flight, (words, _) => 7.0 * F64(words.size))
}

// A screen on which the whole country shows, however close the view is.
const endless: List<Area> = [Area { from: Spot { x: -9e3, y: -9e3 }, to: Spot { x: 9e3, y: 9e3 } }]

test "a click on a village makes for that village, however crowded the map is" {
  var flight = Flight(Day(each(1..=10)))
  expect flight.call(:benedek)
  size = each(Spot { x: 1000.0, y: 800.0 }, Spot { x: 360.0, y: 420.0 })
  camera = each(whole_map(size), framing(reach_of(flight.day.sky, flight.glider()), size))
  marks = marks_in(camera, flight)
  for village in Village.all {
    steer(
      edit flight,
      target_at(
        camera,
        flight,
        marks,
        endless,
        camera.show(village.at()) + Spot { x: 2.0, y: -2.0 },
      ),
    )
    expect flight.course.is_bound_for(village)
  }
}

test "on a village's words, a click right on a swirl chooses the swirl, and a near miss doesn't" {
  var right_on = 0, near_misses = 0
  camera = whole_map(Spot { x: 1200.0, y: 800.0 })
  for day in 1..=40 {
    var flight = Flight(Day(day))
    expect flight.call(:benedek)
    marks = marks_in(camera, flight)
    for village in Village.all {
      for caption in captions_of(camera, flight.journey, village) {
        for aside in -3 * caption.words.size..=3 * caption.words.size by 3 {
          pixel = caption.at + Spot { x: F64(aside) }
          swirl = flight.known_thermals().min_by(it => pixels_apart(camera.show(it.at), pixel))
            else panic("he knows of some")

          // At full size, a swirl's arms reach 14.6 pixels.
          apart = (camera.show(swirl.at) - pixel).length() / camera.sprite_size()
          if apart < 14.0 {
            expect target_at(camera, flight, marks, endless, pixel) == :thermal(swirl.at)
            right_on += 1
          } else if apart > 17.0 {
            expect target_at(camera, flight, marks, endless, pixel) == :village(village)
            if apart < 36.0 { near_misses += 1 }
          }
        }
      }
    }
  }

  expect right_on > 0 and near_misses > 0
}

test "a click right on a village chooses it, though another's name lies across it" {
  flight = Flight(Day(1))
  camera = whole_map(Spot { x: 1000.0, y: 800.0 })
  var marks = marks_in(camera, flight)
  pixel = camera.show(Village.weir.at())
  marks[0].words.push(patch_of_words(pixel, 80.0, 12.0))
  expect target_at(camera, flight, marks, endless, pixel) == :village(:weir)
  expect target_at(camera, flight, marks, endless, pixel + Spot { x: 20.0 }) == :village(:alder_end)
}

test "a village counts while just its picture shows, or just its words, and not once neither does" {
  flight = Flight(Day(1))
  camera = whole_map(Spot { x: 1200.0, y: 800.0 })
  at = camera.show(Village.damson.at())

  // Its ring reaches 12 pixels from its middle, and its rumor is 20 below that middle.
  (from, to, counts) =
    each((-30.0, -7.0, true), (15.0, 25.0, true), (-30.0, -13.0, false), (27.0, 60.0, false))
  strip = Area { from: at + Spot { x: -40.0, y: from }, to: at + Spot { x: 40.0, y: to } }
  pixel = at + Spot { y: if to < 0.0 { to - 1.0 } else { from + 1.0 } }
  expect (target_at(camera, flight, marks_in(camera, flight), [strip], pixel) == :village(:damson))
    == counts
}

test "a swirl counts while just its cloud shows, or just its height" {
  flight = Flight(Day(1))
  camera = whole_map(Spot { x: 1200.0, y: 800.0 })
  thermal = flight.known_thermals().first_where(it => flight.day.clouds.has(it.at))
    else panic("no swirl has a cloud")
  at = camera.show(thermal.at)
  y = each(-20.0, 21.0)
  strip = Area { from: at + Spot { x: -40.0, y: y - 3.0 }, to: at + Spot { x: 40.0, y: y + 3.0 } }
  expect target_at(camera, flight, marks_in(camera, flight), [strip], at + Spot { y })
    == :thermal(thermal.at)
}

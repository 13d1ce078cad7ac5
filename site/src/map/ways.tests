import test_tabs { BrowserTab, wait }
import ../helpers/flights { fly }
import ../helpers/page { choose, click_row, color_of }
import ../helpers/screen { layout_of, paused_at }
import ../rules/atlas { all_places }
import ../rules/day { Day }
import ../rules/outlook { outlook_of }
import ../rules/sky { Thermal }
import ../rules/ticks { tick_at }
import ./brush { xy }
import ./camera { framing, reach_of, whole_map }
import ./clearing { whole_view }

fn gap_at(x: F64, y: F64) -> Gap { Gap { middle: xy(x, y), radius: 5.0 } }

test "a line is cut where it meets a gap, however the gaps lie" {
  gaps = [
    gap_at(58.0, 0.0), gap_at(0.0, 3.0), gap_at(50.0, 0.0), gap_at(30.0, 5.0), gap_at(120.0, 0.0),
  ]
  expect strokes_between(xy(0.0, 0.0), xy(100.0, 0.0), gaps).map(it => (it.from.x, it.to.x))
    == [(4.0, 45.0), (63.0, 100.0)]
  expect strokes_between(xy(48.0, 0.0), xy(60.0, 0.0), gaps) == []
}

// At full size a place reaches 25 pixels and a swirl 15. A height's slip is at most 48 by 14.
fn is_on_something(camera: Camera, known: [Thermal], spot: Spot) -> Bool {
  size = camera.sprite_size()
  all_places().any(place => (camera.show(place.at()) - spot).length() < 25.0 * size + 2.0)
    or known.any(thermal => {
      offset = spot - camera.show(thermal.at)
      is_on_slip = offset.x.abs() < 26.0 and (offset.y - 9.0 - 15.0 * size).abs() < 9.0
      offset.length() < 15.0 * size + 2.0 or is_on_slip
    })
}

test "in any view, every way shows, and where there's room none touches a mark or a height" {
  var flight = Flight(Day(each(1..=5)))
  if each(false, true) { expect flight.call(:benedek) }
  fly(edit flight, each(0, 2100))
  (reach, known) = (reach_of(flight.day.sky, flight.glider()), flight.known_thermals())
  for size in [xy(320.0, 329.0), xy(1000.0, 800.0), xy(1536.0, 1080.0)] {
    for camera in [whole_map(size), framing(reach, size)] {
      for way in outlook_of(flight).filter_map(it => it.way) {
        strokes = legs_on_screen(camera, flight, way).flat_map(it => it)
        expect not strokes.is_empty()
        if not camera.has_room() { continue }
        for stroke in strokes {
          for step in 0..=40 {
            spot = stroke.from + (stroke.to - stroke.from) * (F64(step) / 40.0)
            expect not is_on_something(camera, known, spot)
          }
        }
      }
    }
  }
}

// On the page.

// The least red along a few pixels from the middle of a glide. A way's blue has very little.
fn least_red(tab: BrowserTab, from: Spot, to: Spot) -> Int {
  reds =
    List.filled_by(10, i => color_of(tab, (from + to) / 2.0 + polar((to - from).angle(), F64(i))).r)
  reds.min() else panic("there are ten")
}

test "the map draws her way, and more faintly the opened village's, and both go under the marks"
    with test_tabs {
  set_time_limit(120s)
  (across, down) = each((1384, 800), (360, 700))
  (tab, flight) = paused_at(1, tick_at(15, 10), across, down)
  tab.click("Whole map")
  choose(tab, :nine_points, by: "Fly there")
  click_row(tab, :weir)
  wait(4s)

  // Each of the two has one climb.
  camera = whole_view(layout_of(tab).screen)
  [hers, opened] = [Village.nine_points, :weir].map(village => {
    way = outlook_of(flight)[Int(village)].way else panic("it has no way")
    (camera.show(way.legs[0].end.at), camera.show(village.at()))
  }) else panic("there are two")

  (bold, faint) = (least_red(tab, hers.0, hers.1), least_red(tab, opened.0, opened.1))
  expect bold < 60 and bold < faint

  // This is the paper of an unseen village's mark, on the side that her way comes in from.
  edge = hers.1 + polar((hers.0 - hers.1).angle(), 8.5 * camera.sprite_size())
  expect color_of(tab, edge).r > 200

  click_row(tab, :weir)
  tab.click("Circle")
  wait(1s)
  expect least_red(tab, hers.0, hers.1) > bold + 40
  expect least_red(tab, opened.0, opened.1) > faint + 15
}

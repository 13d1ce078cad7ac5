import test_tabs { BrowserTab, wait }
import ../helpers/flights { fly, following_until }
import ../helpers/page { color_of }
import ../helpers/screen { layout_of, paused_at, settled_view }
import ../rules/atlas { Village }
import ../rules/day { Day }
import ../rules/ticks { tick_at }
import ./camera { framing, reach_of, whole_map }

// At full size, her wings reach 25 pixels from her middle, and a stork's reach 11.
fn touches_her(camera: Camera, flight: Flight, pose: Pose, bird: Bird) -> Bool {
  (bird.at - glider_at(camera, flight, pose)).length()
    < 25.0 * camera.sprite_size() + 11.0 * stork_size(camera)
}

test "on a phone's whole map at 3:20 on day 1, no stork touches the glider" {
  flight = following_until(1, tick_at(15, 20))
  camera = whole_map(Spot { x: 360.0, y: 406.0 })
  expect not birds_in_view(camera, flight, Pose {}, 0.0)
    .any(bird => touches_her(camera, flight, Pose {}, bird))
}

// The share of her glide circle that the storks take up.
fn crowding(camera: Camera, flight: Flight, birds: [Bird]) -> F64 {
  reach = reach_of(flight.day.sky, flight.glider())
  (middle, radius) = (camera.pixel(reach.middle), reach.radius * camera.scale)
  part = 11.0 * stork_size(camera) / radius
  F64(birds.count(bird => (bird.at - middle).length() < radius)) * part * part
}

test "all afternoon and in any view, the storks show, keep off her, and leave her circle open" {
  var flight = Flight(Day(each(1..=12))), pose = Pose {}
  while flight.glider().is_flying() {
    fly(edit flight, 15)
    pose.follow(flight, 0.5)
    reach = reach_of(flight.day.sky, flight.glider())
    for size in [xy(280.0, 320.0), xy(360.0, 406.0), xy(1000.0, 800.0)] {
      for camera in [whole_map(size), framing(reach, size)] {
        birds = birds_in_view(camera, flight, pose, F64(flight.glider().tick) / 30.0)
        expect birds.size >= 3 * flight.day.flocks.size
        expect not birds.any(bird => touches_her(camera, flight, pose, bird))

        // Any lower, and her circle is hardly wider than she is.
        if flight.glider().height >= 400 { expect crowding(camera, flight, birds) <= 0.2 }
      }
    }
  }
}

// On the page.

// Nothing else that's in the air is as dark as a stork's wing.
fn shows_stork(tab: BrowserTab, at: Spot) -> Bool {
  color = color_of(tab, at)
  max(color.r, max(color.g, color.b)) < 70
}

// Whether a stork shows anywhere in the figures below a thermal.
fn hides_height(tab: BrowserTab, camera: Camera, thermal: Thermal) -> Bool {
  middle = camera.show(thermal.at) + Spot { y: 9.0 + 15.0 * camera.sprite_size() }
  for x in -16..=16 by 2 {
    for y in -4..=4 by 2 {
      if shows_stork(tab, middle + Spot { x: F64(x), y: F64(y) }) { return true }
    }
  }

  false
}

test "on day 1 at 3:20, the storks don't hide the height of the thermal that they're making for"
    with test_tabs {
  set_time_limit(120s)
  (tab, flight) = paused_at(1, tick_at(15, 20), 1384, 800)
  camera = settled_view(layout_of(tab), flight.day.sky, flight.glider(), false)
  expect not hides_height(tab, camera, flight.lead_of(0) else panic("she has lost the storks"))
}

test "however the storks wheel, none shows on a thermal's height or on the rim of her circle"
    with test_tabs {
  set_time_limit(120s)
  (minute, across, down, shows_whole_map) =
    each((10, 1384, 800, false), (85, 1384, 800, false), (80, 360, 700, true))
  (tab, flight) = paused_at(1, tick_at(14, minute), across, down)
  if shows_whole_map { tab.click("Whole map") }
  wait(3s)

  camera = settled_view(layout_of(tab), flight.day.sky, flight.glider(), shows_whole_map)
  reach = reach_of(flight.day.sky, flight.glider())
  in_reach =
    flight.known_thermals().filter(it => flight.day.sky.is_in_reach(flight.glider(), it.at))
  for _ in 0..6 {
    wait(750ms)
    if camera.has_room() {
      expect not in_reach.any(thermal => hides_height(tab, camera, thermal))
    }

    for step in 0..126 {
      rim = camera.pixel(reach.middle + polar(F64(step) / 20.0, reach.radius))

      // Damson's name is inked just as dark.
      below = rim - camera.show(Village.damson.at())
      is_on_name = below.x.abs() < 32.0 and 8.0 < below.y < 26.0
      expect is_on_name or not shows_stork(tab, rim)
    }
  }
}

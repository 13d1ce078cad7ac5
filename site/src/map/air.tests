import ../helpers/flights { fly, following_until }
import ../rules/day { Day, tick_at }
import ./camera { framing, reach_of, whole_map }

// At full size, her wings reach 25 pixels from her middle, and a stork's reach 11.
fn touches_her(camera: Camera, flight: Flight, pose: Pose, bird: Bird) -> Bool {
  (bird.at - glider_at(camera, flight, pose)).length()
    < 25.0 * camera.sprite_size() + 11.0 * stork_size(camera)
}

test "on a phone's whole map at 3:20 on day 1, no stork touches the glider" {
  flight = following_until(1, tick_at(15, 20))
  camera = whole_map(Spot { x: 360.0, y: 406.0 })
  expect not birds_in_view(camera, flight, Pose {}, 0.0)
    .any(bird => touches_her(camera, flight, Pose {}, bird))
}

// The share of her glide circle that the storks take up.
fn crowding(camera: Camera, flight: Flight, birds: [Bird]) -> F64 {
  reach = reach_of(flight.day.sky, flight.glider())
  (middle, radius) = (camera.pixel(reach.middle), reach.radius * camera.scale)
  part = 11.0 * stork_size(camera) / radius
  F64(birds.count(bird => (bird.at - middle).length() < radius)) * part * part
}

test "all afternoon and in any view, the storks show, keep off her, and leave her circle open" {
  var flight = Flight(Day(each(1..=12))), pose = Pose {}
  while flight.glider().is_flying() {
    fly(edit flight, 15)
    pose.follow(flight, 0.5)
    reach = reach_of(flight.day.sky, flight.glider())
    for size in [xy(280.0, 320.0), xy(360.0, 406.0), xy(1000.0, 800.0)] {
      for camera in [whole_map(size), framing(reach, size)] {
        birds = birds_in_view(camera, flight, pose, F64(flight.glider().tick) / 30.0)
        expect birds.size >= 3 * flight.day.flocks.size
        expect not birds.any(bird => touches_her(camera, flight, pose, bird))

        // Any lower, and her circle is hardly wider than she is.
        if flight.glider().height >= 400 { expect crowding(camera, flight, birds) <= 0.2 }
      }
    }
  }
}

import ../rules/day { Day, tick_at }
import ./camera { reach_of, whole_map }

fn following_until(day: Int, tick: Int) -> Flight {
  var flight = Flight(Day(day))
  for _ in 0..tick { flight.tick() }
  flight
}

// At full size, her wings reach 25 pixels from her middle, and a stork's reach 9.
fn touches_her(camera: Camera, flight: Flight, pose: Pose, bird: Bird) -> Bool {
  (bird.at - glider_at(camera, flight, pose)).length() < (25.0 + 9.0) * camera.sprite_size()
}

test "on a phone's whole map at 3:20 on day 1, no stork touches the glider" {
  flight = following_until(1, tick_at(15, 20))
  camera = whole_map(Spot { x: 360.0, y: 406.0 })
  expect not birds_in_view(camera, flight, 0.0)
    .any(bird => touches_her(camera, flight, Pose {}, bird))
}

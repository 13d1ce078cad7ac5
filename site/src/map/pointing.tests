import ../rules/day { Day }
import ./camera { framing, reach_of, whole_map }

test "a click on a village makes for that village, however crowded the map is" {
  var flight = Flight(Day(each(1..=10)))
  expect flight.call(:benedek)
  size = each(Spot { x: 1000.0, y: 800.0 }, Spot { x: 360.0, y: 420.0 })
  camera = each(whole_map(size), framing(reach_of(flight.day.sky, flight.glider()), size))
  for village in Village.all {
    steer(
      edit flight,
      target_at(camera, flight, camera.show(village.at()) + Spot { x: 2.0, y: -2.0 }),
    )
    expect flight.course.is_bound_for(village)
  }
}

import ../helpers/flights { over, repeat_move }
import ./atlas { point_at }
import ./sky { Thermal }

test "a village slips from reach as she sinks, and is mourned at that tick" {
  // Damson is 10 km away.
  var journey = over(62, 36, 410)
  repeat_move(edit journey, :circle, 10)
  expect journey.prospect(:damson) == :in_reach
  repeat_move(edit journey, :circle, 50)
  expect journey.prospect(:damson) == :lost
  expect journey.losses.filter(loss => loss.village == :damson)
    == [Loss { village: :damson, tick: 11 }]
}

test "a village isn't mourned while a thermal could bring it back, and a climb does" {
  var journey = over(62, 36, 100, thermals: [Thermal { at: point_at(62, 36), top: 450, dies: 900 }])
  expect journey.prospect(:damson) == :too_low
  expect journey.prospect(:nine_points) == :lost
  repeat_move(edit journey, :circle, 100)
  expect journey.prospect(:damson) == :in_reach
}

test "landing in a village mourns the eleven others, and nothing changes after that" {
  var journey = over(62, 36, 400)
  repeat_move(edit journey, :toward(Village.damson.at()), 399)
  expect journey.settled_in() is none
  repeat_move(edit journey, :toward(Village.damson.at()), 5)
  expect journey.settled_in() == :damson
  expect journey.losses.size == 11 and journey.glider.tick == 400
}

test "landing in open country mourns all twelve" {
  var journey = over(62, 36, 20)
  repeat_move(edit journey, :descend, 4)
  expect journey.settled_in() is none and journey.losses.size == 12
}

test "she sees further from higher up, and remembers what she has seen" {
  // Damson is 14 km away.
  expect over(66, 36, 999).seen.is_empty()
  var journey = over(66, 36, 1000)
  repeat_move(edit journey, :descend, 200)
  expect journey.seen == [Place.village(:damson)]
}

test "she can call whoever is in range, once each, three times in all, and only from the air" {
  var journey = over(40, 36, 10)
  expect not journey.call(:ilka)
  expect journey.call(:mother) and not journey.call(:mother)
  expect journey.call(:tomas) and journey.call(:benedek)
  expect journey.called == [:mother, :tomas, :benedek]

  var landed = over(40, 36, 1)
  landed.advance(:circle)
  expect not landed.call(:mother)
}

test "a fourth call finds the battery flat" {
  var journey = over(40, 36, 2000)
  expect journey.call(:mother) and journey.call(:tomas) and journey.call(:benedek)
  repeat_move(edit journey, :toward(point_at(75, 55)), 1700)
  expect Caller.ilka.is_heard_at(journey.glider.at) and journey.glider.is_flying()
  expect not journey.call(:ilka)
}

test "flying her best gets her to a village just while it isn't mourned" {
  // Damson is 400 m away, and the thermal dies as she gets to that height.
  var journey = over(62, 36, 100, thermals: [Thermal { at: point_at(62, 36), top: 450, dies: 100 }])
  expect journey.prospect(:damson) == :too_low and journey.can_get_to(:damson)
  journey.advance(:toward(point_at(62, 36)))
  expect journey.prospect(:damson) == :lost and not journey.can_get_to(:damson)
  expect journey.can_get_to(:damson, extra_height: 4)
}

// What's in the air: the wind, the thermals, the storks and the glider.
import browser
import math { pi, tau }
import ../rules/flight { Flight }
import ../rules/glide { Wind }
import ../rules/sky { Thermal }
import ../rules/storks { Flock }
import ./brush { Pen, dashed_line, line, placed, tag, xy }
import ./camera { Camera, Spot, polar, spot_of }
import ./sprites

// A thermal fades over its last ten minutes.
const fading_ticks = 300.0

// Radians a second, when she circles.
const turn_rate = 2.0

// How many pixels a stork keeps from the middle of the glider, at full size.
const stork_berth = 38.0

// How the glider is drawn. The rules hold her over one point while she circles, so her turning
// round it is only a picture. `orbit` goes from 0 in a straight glide to 1 in a full circle.
pub data Pose { heading: F64 = 0.0, orbit: F64 = 0.0 }

pub fn Pose.follow(edit self, flight: Flight, seconds: F64) {
  part = min(seconds * 4.0, 1.0)
  glider = flight.glider()
  if not glider.is_flying() {
    @orbit -= @orbit * part
  } else if flight.next_move() is :toward(point) {
    // Her nose points along her path through the air, so she crabs in a crosswind.
    wind = flight.day.sky.wind
    nose = spot_of(wind.step_toward(glider.at, point)) - spot_of(wind.carries(glider.at, 1))
    @heading += (nose.angle() - @heading).sin().atan2((nose.angle() - @heading).cos()) * part
    @orbit -= @orbit * part
  } else {
    @heading += turn_rate * seconds
    @orbit += (1.0 - @orbit) * part
  }
}

fn glider_at(camera: Camera, flight: Flight, pose: Pose) -> Spot {
  camera.show(flight.glider().at)
    + polar(pose.heading - pi / 2.0, 20.0 * camera.sprite_size() * pose.orbit)
}

pub fn draw_glider(pen: Pen, camera: Camera, flight: Flight, pose: Pose) {
  (at, size) = (glider_at(camera, flight, pose), camera.sprite_size())
  below = at + xy(0.02, 0.032) * F64(flight.glider().height) * size
  placed(pen, below, pose.heading, size * 0.8, () => sprites.glider_shadow(pen))
  placed(pen, at, pose.heading, size, () => sprites.glider(pen))
}

// Where she has been, and where she's going unless a way shows that.
pub fn draw_route(pen: Pen, camera: Camera, flight: Flight) {
  here = camera.show(flight.glider().at)
  var behind = flight.track.map(point => camera.show(point))
  behind.push(here)
  line(pen, behind, "rgb(150 52 32 / 0.75)", 1.75)
  if flight.glider().is_flying() and flight.course is not :fly(_) {
    dashed_line(pen, [camera.show(flight.destination()), here], "rgb(51 48 43 / 0.7)", 1.75, [
      1.0, 7.0,
    ])
  }
}

// Short streaks that drift with the wind, and fade in and out.
pub fn draw_wind(pen: Pen, size: Spot, wind: Wind, time: F64) {
  drift = xy(F64(wind.x), F64(wind.y)) / 22.0
  for i in 0..36 {
    age = time / 4.0 + F64(i) / 36.0
    (life, part) = (age.floor() * 36.0 + F64(i), age % 1.0)
    at = xy(life * 0.7548777 % 1.0 * size.x, life * 0.5698403 % 1.0 * size.y) + drift * (part * 4.0)
    line(pen, [at, at + drift * 0.8], "rgb(255 255 255 / {0.55 * (part * pi).sin()})", 1.2)
  }
}

pub fn draw_thermals(pen: Pen, camera: Camera, flight: Flight, time: F64) {
  size = camera.sprite_size()
  for thermal in flight.known_thermals() {
    at = camera.show(thermal.at)
    pen.global_alpha = 0.2 + 0.8 * min(F64(thermal.dies - flight.glider().tick) / fading_ticks, 1.0)
    placed(pen, at, time * 1.2, size, () => swirl(pen))
    if flight.day.clouds.has(thermal.at) {
      placed(pen, cloud_spot(camera, thermal), 0.0, size * 0.85, () => sprites.cloud(pen))
    }

    if camera.has_room() {
      tag(pen, "{thermal.top} m", height_spot(camera, thermal), "#2f5673")
    }
  }

  pen.global_alpha = 1
}

pub fn cloud_spot(camera: Camera, thermal: Thermal) -> Spot {
  camera.show(thermal.at) + xy(0.0, -24.0 * camera.sprite_size())
}

// The middle of the slip that gives a thermal's height.
pub fn height_spot(camera: Camera, thermal: Thermal) -> Spot {
  camera.show(thermal.at) + xy(0.0, 9.0 + 15.0 * camera.sprite_size())
}

// room.stet has the room that this takes, with its cloud and its height.
fn swirl(pen: Pen) {
  for arm in 0..3 {
    curve = List.filled_by(10, i => polar(F64(arm) * tau / 3.0 - F64(i) * 0.3, 2.0 + F64(i) * 1.4))
    line(pen, curve, "rgb(47 86 115 / 0.45)", 3.4)
    line(pen, curve, "#fff", 1.8)
  }
}

// One stork on the screen. `span` is 1 with its wings spread.
data Bird { at: Spot, heading: F64, span: F64 }

// They're smaller still on a phone's whole map, where two flocks may share her circle.
fn stork_size(camera: Camera) -> F64 { min(0.8 * camera.sprite_size(), camera.scale / 6.0) }

pub fn draw_storks(pen: Pen, camera: Camera, flight: Flight, pose: Pose, time: F64) {
  for bird in birds_in_view(camera, flight, pose, time) {
    placed(pen, bird.at, bird.heading, stork_size(camera), () => sprites.stork(pen, bird.span))
  }
}

// A flock wheels round its thermal, and draws out into a loose stream between one and the next.
fn birds_in_view(camera: Camera, flight: Flight, pose: Pose, time: F64) -> List<Bird> {
  // Pictures shrink less than the country does, so a wide view has room for fewer of them.
  count = (1.5 * camera.scale).to_int_clamped(3, 9)
  (glider, berth) = (glider_at(camera, flight, pose), stork_berth * camera.sprite_size())
  var birds = List<Bird>()
  for flock in flight.day.flocks {
    for bird in 0..count {
      // They're drawn a little ahead of their timetable, so they lead her, and peel off in turn.
      then = max(flight.glider().tick + 130 - 10 * bird, 0)
      here = bird_at(camera, flock, bird, then, time)
      ahead = bird_at(camera, flock, bird, then + 3, time + 0.1)
      beat = max((time * 0.7 + F64(bird)).sin() - 0.7, 0.0) * (1.0 + (time * 9.0).sin())
      at = glider + polar((here - glider).angle(), max((here - glider).length(), berth))
      birds.push(Bird { at, heading: (ahead - here).angle(), span: 1.0 - 0.5 * beat })
    }
  }

  birds
}

fn bird_at(camera: Camera, flock: Flock, bird: Int, tick: Int, time: F64) -> Spot {
  // Their speed over the last few moments tells how far they've left off wheeling.
  travel = spot_of(flock.at(tick + 20)) - spot_of(flock.at(max(tick - 20, 0)))
  wheeling = max(1.0 - travel.length() / 0.8, 0.0)
  place = F64(bird) * 2.4
  in_wheel = polar(place + time * (1.25 - 0.05 * F64(bird)), 34.0 + 3.0 * F64(bird))
  in_stream = polar(place, 12.0 + 3.0 * F64(bird))
  camera.show(flock.at(tick))
    + (in_wheel * wheeling + in_stream * (1.0 - wheeling)) * camera.sprite_size()
}

// How far a glider gets in a steady wind.
//
// Time passes in ticks, and a glider sinks a meter in each. So a height in meters is also the
// number of ticks that she can stay up.
import ./geometry { Point, centimeter, is_within, lengths_add, lengths_scale, meter }

// How far she goes through the air in a tick, which is a glide of 25 to 1.
pub const cruising_speed = 25 * meter

// A step ends on a whole nanometer, which can make it a little longer than cruising would. What
// the map promises is worked out at cruising speed, and what it gives up on at this one.
pub const top_speed = cruising_speed + 2

pub const strongest_wind = 1500

pub type Drift = Int where -strongest_wind <= it <= strongest_wind

// How many centimeters the air moves in a tick. It's slower than the glider, so she can always make
// headway.
pub data Wind { x: Drift = 0, y: Drift = 0 } where x * x + y * y <= strongest_wind * strongest_wind

pub type Speed = Int where cruising_speed <= it <= top_speed

// Whether `to` is in the circle that she can cross in so many ticks, once the wind has carried it.
pub spec fn spans(wind: Wind, speed: Int, from: Point, to: Point, ticks: Int) -> Bool {
  is_within(
    to.x - from.x - ticks * wind.x * centimeter,
    to.y - from.y - ticks * wind.y * centimeter,
    ticks * speed,
  )
}

// Where the air that's at `from` will be after so many ticks.
pub fn Wind.carries(self, from: Point, ticks: Int) -> Point {
  Point { x: from.x + ticks * @x * centimeter, y: from.y + ticks * @y * centimeter }
}

pub fn Wind.allows(self, speed: Speed, from: Point, to: Point, ticks: Int) -> Bool {
  claim result == spans(self, speed, from, to, ticks)

  @carries(from, ticks).is_near(to, ticks * speed)
}

// The fewest ticks that take her from one point to another.
pub fn Wind.ticks_between(self, speed: Speed, from: Point, to: Point) -> Int {
  claim result >= 0
  claim every ticks: Int { spans(self, speed, from, to, ticks) == (ticks >= result) }

  var too_few = -1, enough = 1
  while not @allows(speed, from, to, enough) { enough *= 2 }

  while enough - too_few > 1 {
    invariant spans(self, speed, from, to, enough) and not spans(self, speed, from, to, too_few)

    middle = (too_few + enough) / 2
    if @allows(speed, from, to, middle) { enough = middle } else { too_few = middle }
  }

  prove every ticks: Int { spans(self, speed, from, to, ticks) == (ticks >= enough) } by {
    if ticks >= enough {
      longer_is_enough(self, speed, from, to, enough, ticks)
    } else if spans(self, speed, from, to, ticks) {
      longer_is_enough(self, speed, from, to, ticks, too_few)
    }
  }

  enough
}

// The same, but none if it takes more than `most`, which is much quicker to find out.
pub fn Wind.ticks_within(self, speed: Speed, from: Point, to: Point, most: Int) -> Int? {
  claim if result is some(fewest) { 0 <= fewest <= most }
  claim every ticks: Int {
    if ticks <= most {
      spans(self, speed, from, to, ticks) == (result is some(fewest) and ticks >= fewest)
    }
  }

  if @allows(speed, from, to, most) { return @ticks_between(speed, from, to) }
  prove every ticks: Int {
    if ticks <= most { not spans(self, speed, from, to, ticks) }
  } by {
    if spans(self, speed, from, to, ticks) { longer_is_enough(self, speed, from, to, ticks, most) }
  }

  none
}

// Where she is after one tick of the quickest glide to `to`, crabbing into the wind as needed.
pub fn Wind.step_toward(self, from: Point, to: Point) -> Point {
  // She can really fly this step.
  claim spans(self, top_speed, from, result, 1)

  // It leaves at least one tick less to go.
  claim every ticks: Int {
    if ticks >= 1 and spans(self, cruising_speed, from, to, ticks) {
      spans(self, cruising_speed, result, to, ticks - 1)
    }
  }

  ticks = max(@ticks_between(cruising_speed, from, to), 1)
  drifted = @carries(from, ticks)
  (x, y) = (to.x - drifted.x, to.y - drifted.y)
  air = @carries(from, 1)
  next = Point { x: air.x + first_share(x, ticks), y: air.y + first_share(y, ticks) }

  proof shares_fit(x, y, ticks, first_share(x, ticks), first_share(y, ticks))
  prove every more: Int {
    if more >= ticks { spans(self, cruising_speed, next, to, more - 1) }
  } by {
    longer_is_enough(self, cruising_speed, next, to, ticks - 1, more - 1)
  }

  next
}

spec fn is_share(share: Int, whole: Int, parts: Int) -> Bool {
  if whole >= 0 {
    (share - 1) * parts < whole <= share * parts
  } else {
    share * parts <= whole < (share + 1) * parts
  }
}

// One of `parts` equal shares, rounded away from zero so that the rest never has to make up for it.
fn first_share(whole: Int, parts: Int) -> Int {
  require parts >= 1
  claim is_share(result, whole, parts)

  if whole >= 0 { whole.ceil_div(parts) } else { whole.floor_div(parts) }
}

proof fn shares_fit(x: Int, y: Int, ticks: Int, step_x: Int, step_y: Int) {
  require ticks >= 1 and is_within(x, y, ticks * cruising_speed)
  require is_share(step_x, x, ticks) and is_share(step_y, y, ticks)
  claim is_within(step_x, step_y, top_speed)
  claim is_within(x - step_x, y - step_y, (ticks - 1) * cruising_speed)

  // Without its rounding, which is at most a nanometer on each axis, the step is at cruising speed.
  spec extra_x = step_x.clamp(-1, 1)
  spec extra_y = step_y.clamp(-1, 1)
  lengths_scale(x, y, cruising_speed, step_x - extra_x, step_y - extra_y, 1, ticks)
  lengths_add(step_x - extra_x, step_y - extra_y, cruising_speed, extra_x, extra_y, 2)
  lengths_scale(x, y, cruising_speed, x - step_x, y - step_y, ticks - 1, ticks)
}

// One glide after another goes no further than a single glide of the same time.
pub proof fn glides_join(wind: Wind, speed: Speed, a: Point, b: Point, c: Point, m: Int, n: Int) {
  require spans(wind, speed, a, b, m) and spans(wind, speed, b, c, n)
  claim spans(wind, speed, a, c, m + n)

  lengths_add(
    b.x - a.x - m * wind.x * centimeter,
    b.y - a.y - m * wind.y * centimeter,
    m * speed,
    c.x - b.x - n * wind.x * centimeter,
    c.y - b.y - n * wind.y * centimeter,
    n * speed,
  )
}

// She can wait over a place by flying into the wind, so spare time never puts it out of reach.
pub proof fn longer_is_enough(wind: Wind, speed: Speed, from: Point, to: Point, m: Int, n: Int) {
  require spans(wind, speed, from, to, m) and m <= n
  claim spans(wind, speed, from, to, n)

  spec wait = n - m
  spec x = wind.x * centimeter
  spec y = wind.y * centimeter
  lengths_scale(x, y, speed, -wait * x, -wait * y, wait, 1)

  // The wind is slower than she is, so staying put is a glide like any other.
  prove spans(wind, speed, to, to, wait)

  glides_join(wind, speed, from, to, to, m, wait)
}

// On any glide from under 1,000 km up, all that rounding could gain is less than a tick.
pub proof fn one_more_tick_is_enough(wind: Wind, from: Point, to: Point, ticks: Int) {
  require spans(wind, top_speed, from, to, ticks) and ticks <= 1_000_000
  claim spans(wind, cruising_speed, from, to, ticks + 1)

  spec x = wind.x * centimeter
  spec y = wind.y * centimeter
  spec spare = cruising_speed - 2 * ticks
  lengths_add(
    to.x - from.x - ticks * x,
    to.y - from.y - ticks * y,
    ticks * top_speed,
    -x,
    -y,
    spare,
  )
}

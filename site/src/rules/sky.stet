// The air of one afternoon, and everything that a glider can do in it.
import ./geometry { Point, signs_cancel }
import ./glide { Wind, cruising_speed, longer_is_enough, spans, top_speed }

// Meters gained in a tick of circling, and lost in a tick with the airbrakes out.
pub const climb_rate = 3
pub const braking_rate = 6

// A column of rising air. It stands over the same warm ground until the tick at which it dies.
pub data Thermal { at: Point, top: Int, dies: Int }

pub data Sky { wind: Wind, thermals: List<Thermal> }

pub data Glider { at: Point, height: Int, tick: Int = 0 }

// What she does for one tick.
pub type Move = toward(Point) | circle | descend

pub fn Glider.is_flying(self) -> Bool { @height > 0 }

pub fn Thermal.is_alive(self, tick: Int) -> Bool { tick < @dies }

pub fn Thermal.lifts(self, glider: Glider) -> Bool {
  glider.at == @at and glider.height <= @top and @is_alive(glider.tick)
}

// Whether no two thermals stand in the same place.
pub spec fn are_apart(thermals: [Thermal]) -> Bool {
  every i, thermal in thermals {
    every j, other in thermals { i == j or other.at != thermal.at }
  }
}

pub fn stand_apart(thermals: [Thermal]) -> Bool {
  claim result == are_apart(thermals)

  for i, thermal in thermals {
    if thermals[..i].any(other => other.at == thermal.at) { return false }
  }

  true
}

pub spec fn reaches(sky: Sky, glider: Glider, point: Point) -> Bool {
  spans(sky.wind, cruising_speed, glider.at, point, glider.height)
}

// Whether she can glide to a point with the height that she has now. The map shades by this.
pub fn Sky.is_in_reach(self, glider: Glider, point: Point) -> Bool {
  claim result == reaches(self, glider, point)
  claim if glider.height == 0 { result == (glider.at == point) }

  @wind.allows(cruising_speed, glider.at, point, glider.height)
}

pub proof fn only_here_is_in_reach(sky: Sky, glider: Glider, point: Point) {
  claim if glider.height == 0 and reaches(sky, glider, point) { glider.at == point }

  if glider.height == 0 and reaches(sky, glider, point) {
    signs_cancel(point.x - glider.at.x, point.y - glider.at.y, 0)
  }
}

// The meters of height that it costs her to glide to a point.
pub fn Sky.cost(self, from: Point, to: Point) -> Int {
  @wind.ticks_between(cruising_speed, from, to)
}

// The laws of flight: a tick takes her no further than she can glide, and costs her height.
pub spec fn is_glide(sky: Sky, before: Glider, after: Glider) -> Bool {
  spans(sky.wind, top_speed, before.at, after.at, 1) and after.height < before.height
}

// The one exception is circling in a living thermal, up to its top.
pub spec fn is_climb(thermal: Thermal, before: Glider, after: Glider) -> Bool {
  before.at == thermal.at
    and after.at == thermal.at
    and after.tick <= thermal.dies
    and after.height <= min(before.height + climb_rate, thermal.top)
}

pub spec fn is_lawful(sky: Sky, before: Glider, after: Glider) -> Bool {
  before.height > 0
    and after.height >= 0
    and after.tick == before.tick + 1
    and (is_glide(sky, before, after) or sky.thermals.any(it => is_climb(it, before, after)))
}

// The glider one tick later. Once she's down, she stays there.
pub fn Sky.fly(self, glider: Glider, move: Move) -> Glider {
  claim if glider.is_flying() { is_lawful(self, glider, result) } else { result == glider }

  // A point that's in reach stays in reach for as long as she flies toward it.
  claim if move is :toward(point) and reaches(self, glider, point) { reaches(self, result, point) }

  // Coming down over a point keeps it in reach too.
  claim if move is :descend and glider.is_flying() { reaches(self, result, glider.at) } by {
    // She's there already, and can hold her place against the wind.
    longer_is_enough(@wind, cruising_speed, glider.at, glider.at, 0, result.height)
  }

  if not glider.is_flying() { return glider }
  sunk = Glider { at: glider.at, height: glider.height - 1, tick: glider.tick + 1 }
  match move {
    :toward(point) => Glider { ..sunk, at: @wind.step_toward(glider.at, point) }
    :descend => Glider { ..sunk, height: max(glider.height - braking_rate, 0) }
    :circle => {
      thermal = @thermals.first_where(it => it.lifts(glider)) else return sunk
      Glider { ..sunk, height: min(glider.height + climb_rate, thermal.top) }
    }
  }
}

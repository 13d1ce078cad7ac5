// A way to a village, as a timetable of glides and climbs. Each leg ends at a set tick, so the
// clock alone says which one she's on.
import ./atlas { Village }
import ./glide { cruising_speed, spans }
import ./hope { Lifelines, are_generous, climbing_is_no_help, gliding_is_no_help, is_cut_off }
import ./sky { Glider, Move, Sky, Thermal, are_apart, climb_rate }

// She circles in `thermal`, or with none she glides, until she's as `end` says.
pub data Leg { thermal: Thermal?, end: Glider }

// The last leg ends on the ground, in the village.
pub data Way { village: Village, legs: List<Leg> } where not legs.is_empty()

// The tick at which she's down.
pub fn Way.lands(self) -> Int { @legs[@legs.size - 1].end.tick }

pub fn Way.leg_at(self, tick: Int) -> Leg? { @legs.first_where(leg => tick < leg.end.tick) }

// The legs that she hasn't finished.
pub fn Way.legs_left(self, tick: Int) -> List<Leg> { @legs.filter(leg => tick < leg.end.tick) }

pub fn Way.climbs_left(self, tick: Int) -> Int {
  @legs_left(tick).count(leg => leg.thermal is not none)
}

pub fn Leg.move(self) -> Move {
  if @thermal is none { :toward(@end.at) } else { :circle }
}

// Her move at a tick. There's none left to make once she's down.
pub fn Way.move(self, tick: Int) -> Move { @leg_at(tick)?.move() else :descend }

// Whether a leg can be flown from here, and ends just as it says.
pub spec fn leads(sky: Sky, from: Glider, leg: Leg) -> Bool {
  spec ticks = leg.end.tick - from.tick
  ticks > 0 and from.height > 0 and match leg.thermal {
    none => spans(sky.wind, cruising_speed, from.at, leg.end.at, ticks)
      and leg.end.height == from.height - ticks
      and leg.end.height >= 0
    some(thermal) => sky.thermals.has(thermal)
      and from.at == thermal.at
      and leg.end.at == thermal.at
      and from.height <= thermal.top
      and leg.end.tick <= thermal.dies
      and leg.end.height == min(from.height + climb_rate * ticks, thermal.top)
  }
}

// Whether each leg can be flown from the end of the last.
pub spec fn are_joined(sky: Sky, legs: [Leg]) -> Bool {
  every i in 0..legs.size {
    (i == 0 or leads(sky, legs[i - 1].end, legs[i]))
      and every j in 0..i { legs[j].end.tick < legs[i].end.tick }
  }
}

// Whether she's where the timetable has her, on a way that ends on the ground in its village.
pub spec fn is_on(sky: Sky, glider: Glider, way: Way) -> Bool {
  spec end = way.legs[way.legs.size - 1].end
  are_joined(sky, way.legs)
    and end.at == way.village.at()
    and end.height == 0
    and (glider == end or any i in 0..way.legs.size { is_on_leg(sky, glider, way.legs, i) })
}

pub spec fn is_on_leg(sky: Sky, glider: Glider, legs: [Leg], i: Int) -> Bool {
  leads(sky, glider, legs[i]) and every j in 0..i { legs[j].end.tick <= glider.tick }
}

// A tick of flying by the timetable keeps her to it.
pub proof fn stays_on(sky: Sky, glider: Glider, way: Way) {
  require are_apart(sky.thermals) and is_on(sky, glider, way)
  claim is_on(sky, sky.fly(glider, way.move(glider.tick)), way)

  spec next = sky.fly(glider, way.move(glider.tick))
  prove every i in 0..way.legs.size {
    if is_on_leg(sky, glider, way.legs, i) { is_on(sky, next, way) }
  } by {
    if is_on_leg(sky, glider, way.legs, i) {
      keeps_to_leg(sky, glider, way.legs[i])
      if next == way.legs[i].end and i + 1 < way.legs.size {
        // Where one leg ends, the next begins.
        prove is_on_leg(sky, next, way.legs, i + 1)
      }
    }
  }
}

proof fn keeps_to_leg(sky: Sky, glider: Glider, leg: Leg) {
  require are_apart(sky.thermals) and leads(sky, glider, leg)

  spec next = sky.fly(glider, leg.move())
  claim next.tick == glider.tick + 1 and (next == leg.end or leads(sky, next, leg))
}

// She's in the air until the timetable's last tick, and then on the ground in its village.
pub proof fn lands_on_time(sky: Sky, glider: Glider, way: Way) {
  require is_on(sky, glider, way)
  claim if glider.height > 0 {
    glider.tick < way.lands()
  } else {
    glider.tick == way.lands() and glider.at == way.village.at()
  }
}

// No village that she has a way to is out of her reach for good.
pub proof fn way_is_hope(sky: Sky, lines: Lifelines, glider: Glider, way: Way) {
  require is_on(sky, glider, way)
  require are_generous(sky, lines) and lines.goal == way.village.at()
  claim not is_cut_off(sky, lines, glider)

  prove every i in 0..way.legs.size {
    if is_on_leg(sky, glider, way.legs, i) { not is_cut_off(sky, lines, glider) }
  } by {
    if is_on_leg(sky, glider, way.legs, i) and is_cut_off(sky, lines, glider) {
      leg_is_no_help(sky, lines, glider, way.legs[i])
      legs_are_no_help(sky, lines, way.legs, i)
    }
  }
}

proof fn legs_are_no_help(sky: Sky, lines: Lifelines, legs: [Leg], i: Int) {
  require are_generous(sky, lines) and are_joined(sky, legs) and 0 <= i < legs.size
  require is_cut_off(sky, lines, legs[i].end)
  claim is_cut_off(sky, lines, legs[legs.size - 1].end)
  decreases legs.size - i

  if i + 1 < legs.size {
    leg_is_no_help(sky, lines, legs[i].end, legs[i + 1])
    legs_are_no_help(sky, lines, legs, i + 1)
  }
}

proof fn leg_is_no_help(sky: Sky, lines: Lifelines, from: Glider, leg: Leg) {
  require are_generous(sky, lines) and is_cut_off(sky, lines, from) and leads(sky, from, leg)
  claim is_cut_off(sky, lines, leg.end)

  if leg.thermal is some(thermal) {
    prove every i in 0..sky.thermals.size {
      if sky.thermals[i] == thermal { is_cut_off(sky, lines, leg.end) }
    } by {
      if sky.thermals[i] == thermal { climbing_is_no_help(sky, lines, from, leg.end, i) }
    }
  } else {
    gliding_is_no_help(sky, lines, from, leg.end)
  }
}

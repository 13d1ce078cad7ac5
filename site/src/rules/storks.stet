// The storks, which cross the country from thermal to thermal by a timetable of their own.
import ./geometry { Point, kilometer }
import ./glide { cruising_speed }
import ./sky { Glider, Sky, Thermal, climb_rate }

// They plan to reach each thermal this many meters up, and linger at its top for so many ticks.
const arrival_height = 150
const lingering = 110

// A pilot who follows them keeps this height in hand, and wants this long to climb when she
// arrives.
const safety_height = 80
const useful_life = 200

pub data Stop { thermal: Thermal, arrives: Int, leaves: Int }

pub data Flock { stops: List<Stop> } where not stops.is_empty()

// A flock that leaves `first` at a given tick, and works eastward as near to its lane as it can.
pub fn plan_flock(sky: Sky, first: Thermal, leaves: Int, lane: Int) -> Flock {
  var last = Stop { thermal: first, arrives: 0, leaves }
  var stops: List<Stop> = [last]
  while next_stop(sky, last, lane) is some(stop) {
    stops.push(stop)
    last = stop
  }

  Flock { stops }
}

fn next_stop(sky: Sky, last: Stop, lane: Int) -> Stop? {
  sky.thermals
    .filter(thermal => thermal.at.x > last.thermal.at.x + 5 * kilometer)
    .filter_map(thermal => hop(sky, last, thermal))
    .min_by(stop => (stop.thermal.at.y - lane).abs())
}

// The stop that they'd make at a thermal, or none if it's too far or would die under them.
fn hop(sky: Sky, from: Stop, thermal: Thermal) -> Stop? {
  glide = sky.cost(from.thermal.at, thermal.at)
  height = from.thermal.top - glide
  arrives = from.leaves + glide
  leaves = arrives + max(thermal.top - height, 0).ceil_div(climb_rate) + lingering
  if height < arrival_height or not thermal.is_alive(leaves + useful_life) { return none }
  Stop { thermal, arrives, leaves }
}

pub fn Flock.last_stop(self) -> Stop { @stops[@stops.size - 1] }

// Whether they've left their last thermal, and set out over the sea.
pub fn Flock.has_gone(self, tick: Int) -> Bool { tick >= @last_stop().leaves }

// Whether they've been to a thermal, and moved on.
pub fn Flock.has_left(self, thermal: Thermal, tick: Int) -> Bool {
  @stops.any(stop => stop.thermal == thermal and stop.leaves <= tick)
}

// The stops that they've made so far, and the one that they're making for.
pub fn Flock.trail(self, tick: Int) -> [Stop] {
  @stops[..min(@stops.count(stop => stop.leaves <= tick) + 1, @stops.size)]
}

// Whether a thermal is on their trail.
pub fn Flock.shows(self, thermal: Thermal, tick: Int) -> Bool {
  claim result == has_shown(self, thermal, tick)

  @trail(tick).any(stop => stop.thermal == thermal)
}

pub spec fn has_shown(flock: Flock, thermal: Thermal, tick: Int) -> Bool {
  any i in 0..flock.stops.size {
    flock.stops[i].thermal == thermal and i <= flock.stops.count(stop => stop.leaves <= tick)
  }
}

pub fn Flock.at(self, tick: Int) -> Point {
  trail = @trail(tick)
  stop = trail[trail.size - 1]
  to = stop.thermal.at
  if @has_gone(tick) {
    return Point { ..to, x: to.x + (tick - stop.leaves) * cruising_speed }
  }

  if tick >= stop.arrives or trail.size == 1 { return to }

  before = trail[trail.size - 2]
  (from, flown, whole) = (before.thermal.at, tick - before.leaves, stop.arrives - before.leaves)
  Point { x: from.x + (to.x - from.x) * flown / whole, y: from.y + (to.y - from.y) * flown / whole }
}

// Where a follower should be: the furthest thermal on their trail that she can safely use.
pub fn Flock.lead(self, sky: Sky, glider: Glider) -> Thermal? {
  stop = try @trail(glider.tick).last_where(stop => {
    cost = sky.cost(glider.at, stop.thermal.at)
    (cost == 0 or cost + safety_height <= glider.height)
      and stop.thermal.is_alive(glider.tick + cost + if cost == 0 { 0 } else { useful_life })
  })

  stop.thermal
}

// Whether any rising air that's left could still bring her to a place.
//
// There are countless chains of thermals, but one number sums up her position in the race
// against their dying. Her *lag* is the height that she'd have if she had climbed all day, less the
// height that she does have. Climbing leaves it as it is, and everything else adds to it. So for
// each thermal there's a *deadline*: the greatest lag with which she can arrive there and still get
// to the goal. Deadlines depend only on the sky, and are worked out once, backward from the goal.
import ./geometry { Point }
import ./glide { glides_join, longer_is_enough, spans, top_speed }
import ./sky { Glider, Sky, Thermal, climb_rate, is_climb, is_glide, is_lawful, reaches }

// A tick of gliding loses a meter, as well as the climb that she might have had instead.
pub const lag_per_tick = climb_rate + 1

// The deadline of each thermal, for one goal. It's none if that thermal is no help at all.
pub data Lifelines { goal: Point, deadlines: List<Int?> }

pub fn Lifelines.new(sky: Sky, goal: Point) -> Lifelines {
  claim result.goal == goal and are_generous(sky, result) and are_earned(sky, result)

  var lines = Lifelines { goal, deadlines: sky.thermals.map(_ => none) }
  loop {
    // Each pass allows for one more thermal in a chain.
    deadlines = List.filled_by(sky.thermals.size, here => lines.deadline_at(sky, here))
    if deadlines == lines.deadlines { return lines }
    lines.deadlines = deadlines
  }
}

// The deadline for a thermal, if she leaves it for the goal or for whichever thermal suits best.
fn Lifelines.deadline_at(self, sky: Sky, here: Int) -> Int? {
  require @deadlines.size == sky.thermals.size and 0 <= here < sky.thermals.size
  claim allows_for_goal(sky, self, sky.thermals[here], result)
  claim every i in 0..sky.thermals.size {
    i == here or allows_for_hop(sky, self, sky.thermals[here], i, result)
  }

  claim is_earned(sky, self, here, result)

  thermal = sky.thermals[here]

  // With more lag than this, less the height that she needs, the thermal dies before she has it.
  dying = climb_rate * thermal.dies
  to_goal = sky.wind.ticks_within(top_speed, thermal.at, @goal, thermal.top)
  var best = to_goal.map(ticks => dying - ticks)
  for i, next in sky.thermals {
    invariant allows_for_goal(sky, self, thermal, best) and is_earned(sky, self, here, best)
    invariant every j in 0..i { j == here or allows_for_hop(sky, self, thermal, j, best) }

    if i == here { continue }
    onward = @deadlines[i] else continue
    hop = sky.wind.ticks_within(top_speed, thermal.at, next.at, thermal.top - 1) else continue

    // A last tick of climbing that's cut short by the top adds a little to her lag.
    leaving_lag = onward - lag_per_tick * hop
    leaves = min(thermal.dies, (leaving_lag + thermal.top).floor_div(climb_rate))
    lag = min(climb_rate * leaves - (hop + 1), leaving_lag)
    best = max(lag, best else lag)
  }

  best
}

// Whether the goal is out of her reach for good.
pub fn Lifelines.is_lost(self, sky: Sky, glider: Glider) -> Bool {
  require @deadlines.size == sky.thermals.size
  claim result == is_cut_off(sky, self, glider)

  if sky.wind.allows(top_speed, glider.at, @goal, glider.height) { return false }
  for i, thermal in sky.thermals {
    deadline = @deadlines[i] else continue
    to_spare = deadline - (climb_rate * glider.tick - glider.height)
    ticks = min(glider.height - 1, to_spare.floor_div(lag_per_tick))
    if sky.wind.allows(top_speed, glider.at, thermal.at, ticks) { return false }

    prove every n: Int { not catches(sky, self, top_speed, glider, i, n) } by {
      if catches(sky, self, top_speed, glider, i, n) {
        longer_is_enough(sky.wind, top_speed, glider.at, thermal.at, n, ticks)
      }
    }
  }

  true
}

// Whether she's too low for the goal, and too low or too late for every thermal that leads to it.
pub spec fn is_cut_off(sky: Sky, lines: Lifelines, glider: Glider) -> Bool {
  not spans(sky.wind, top_speed, glider.at, lines.goal, glider.height)
    and every i in 0..sky.thermals.size {
      every n: Int { not catches(sky, lines, top_speed, glider, i, n) }
    }
}

// Whether a glide of so many ticks brings her to thermal `i`, still in the air and by its deadline.
pub spec fn catches(
  sky: Sky,
  lines: Lifelines,
  speed: Int,
  glider: Glider,
  i: Int,
  ticks: Int,
) -> Bool {
  spans(sky.wind, speed, glider.at, sky.thermals[i].at, ticks)
    and ticks < glider.height
    and meets(climb_rate * glider.tick - glider.height + lag_per_tick * ticks, lines.deadlines[i])
}

spec fn meets(lag: Int, deadline: Int?) -> Bool { deadline is some(latest) and lag <= latest }

// Whether every deadline allows for each glide that leaves its thermal.
pub spec fn are_generous(sky: Sky, lines: Lifelines) -> Bool {
  lines.deadlines.size == sky.thermals.size and every i in 0..sky.thermals.size {
    allows_for_goal(sky, lines, sky.thermals[i], lines.deadlines[i])
      and every j in 0..sky.thermals.size {
        allows_for_hop(sky, lines, sky.thermals[i], j, lines.deadlines[i])
      }
  }
}

spec fn allows_for_goal(sky: Sky, lines: Lifelines, thermal: Thermal, deadline: Int?) -> Bool {
  every ticks: Int {
    if ticks <= thermal.top and spans(sky.wind, top_speed, thermal.at, lines.goal, ticks) {
      meets(climb_rate * thermal.dies - ticks, deadline)
    }
  }
}

spec fn allows_for_hop(
  sky: Sky,
  lines: Lifelines,
  thermal: Thermal,
  next: Int,
  deadline: Int?,
) -> Bool {
  onward = lines.deadlines[next] else return true
  every ticks: Int {
    if ticks < thermal.top
        and spans(sky.wind, top_speed, thermal.at, sky.thermals[next].at, ticks) {
      meets(lag_for_hop(thermal, ticks, onward), deadline)
    }
  }
}

// Whether no deadline is later than some one glide from its thermal allows.
pub spec fn are_earned(sky: Sky, lines: Lifelines) -> Bool {
  lines.deadlines.size == sky.thermals.size
    and every i in 0..sky.thermals.size { is_earned(sky, lines, i, lines.deadlines[i]) }
}

pub spec fn is_earned(sky: Sky, lines: Lifelines, here: Int, deadline: Int?) -> Bool {
  lag = deadline else return true
  thermal = sky.thermals[here]
  (any ticks: Int { leaves_for_goal(sky, lines, thermal, ticks, lag) })
    or any next in 0..sky.thermals.size {
      next != here and any ticks: Int { leaves_for_hop(sky, lines, thermal, next, ticks, lag) }
    }
}

pub spec fn leaves_for_goal(
  sky: Sky,
  lines: Lifelines,
  thermal: Thermal,
  ticks: Int,
  lag: Int,
) -> Bool {
  ticks <= thermal.top
    and spans(sky.wind, top_speed, thermal.at, lines.goal, ticks)
    and lag <= climb_rate * thermal.dies - ticks
}

pub spec fn leaves_for_hop(
  sky: Sky,
  lines: Lifelines,
  thermal: Thermal,
  next: Int,
  ticks: Int,
  lag: Int,
) -> Bool {
  onward = lines.deadlines[next] else return false
  ticks < thermal.top
    and spans(sky.wind, top_speed, thermal.at, sky.thermals[next].at, ticks)
    and lag <= lag_for_hop(thermal, ticks, onward)
}

// The most lag with which she can climb high enough for a hop, and meet the deadline at its end.
pub spec fn lag_for_hop(thermal: Thermal, ticks: Int, onward: Int) -> Int {
  leaving_lag = onward - lag_per_tick * ticks
  leaves = min(thermal.dies, (leaving_lag + thermal.top).floor_div(climb_rate))
  min(climb_rate * leaves - (ticks + 1), leaving_lag)
}

// Nothing that she can do in a tick brings back a goal that she's cut off from.
pub proof fn stays_cut_off(sky: Sky, lines: Lifelines, before: Glider, after: Glider) {
  require are_generous(sky, lines)
    and is_cut_off(sky, lines, before)
    and is_lawful(sky, before, after)
  claim is_cut_off(sky, lines, after)

  if is_glide(sky, before, after) {
    gliding_is_no_help(sky, lines, before, after)
  } else {
    prove every i in 0..sky.thermals.size {
      if is_climb(sky.thermals[i], before, after) { is_cut_off(sky, lines, after) }
    } by {
      climbing_is_no_help(sky, lines, before, after, i)
    }
  }
}

// Whatever she could glide to after a glide, she could have glided to before it.
pub proof fn gliding_is_no_help(sky: Sky, lines: Lifelines, before: Glider, after: Glider) {
  require lines.deadlines.size == sky.thermals.size and is_cut_off(sky, lines, before)

  spec ticks = after.tick - before.tick

  require spans(sky.wind, top_speed, before.at, after.at, ticks)
  require after.height <= before.height - ticks

  claim is_cut_off(sky, lines, after)

  if spans(sky.wind, top_speed, after.at, lines.goal, after.height) {
    glides_join(sky.wind, top_speed, before.at, after.at, lines.goal, ticks, after.height)
    longer_is_enough(
      sky.wind,
      top_speed,
      before.at,
      lines.goal,
      after.height + ticks,
      before.height,
    )
  }

  prove every i in 0..sky.thermals.size {
    every n: Int { not catches(sky, lines, top_speed, after, i, n) }
  } by {
    if catches(sky, lines, top_speed, after, i, n) {
      glides_join(sky.wind, top_speed, before.at, after.at, sky.thermals[i].at, ticks, n)

      // The same thermal was that much further off, and she'd have come to it with no more lag.
      prove catches(sky, lines, top_speed, before, i, n + ticks)
    }
  }
}

// She has missed this thermal's deadline, which allows for all that a climb in it could lead to.
pub proof fn climbing_is_no_help(
  sky: Sky,
  lines: Lifelines,
  before: Glider,
  after: Glider,
  i: Int,
) {
  require are_generous(sky, lines) and is_cut_off(sky, lines, before)
  require 0 <= i < sky.thermals.size and before.height > 0

  spec thermal = sky.thermals[i]

  require before.at == thermal.at and after.at == thermal.at and after.tick <= thermal.dies
  require after.height <= min(before.height + climb_rate * (after.tick - before.tick), thermal.top)

  claim is_cut_off(sky, lines, after)

  prove not catches(sky, lines, top_speed, before, i, 0)
}

// However she flies from here on, for however long, a goal that's lost never comes into reach.
pub proof fn lost_is_forever(sky: Sky, lines: Lifelines, flight: [Glider]) {
  require are_generous(sky, lines) and flight.size > 0 and is_cut_off(sky, lines, flight[0])
  require every i in 1..flight.size { is_lawful(sky, flight[i - 1], flight[i]) }
  claim every glider in flight { not reaches(sky, glider, lines.goal) }

  prove every i in 0..flight.size { is_cut_off(sky, lines, flight[i]) } by {
    if i > 0 { stays_cut_off(sky, lines, flight[i - 1], flight[i]) }
  }
}

// Why no place is given up late: until it's lost, a pilot who knows every thermal can get there.
//
// hope.stet shows that no chance is overlooked, by allowing for a glider at top speed. This file
// shows that none is imagined, by flying one at cruising speed. The page itself never flies her.
import ./geometry { Point }
import ./glide { Wind, cruising_speed, longer_is_enough, one_more_tick_is_enough, spans, top_speed }
import ./hope {
  Lifelines, are_earned, catches, is_cut_off, lag_per_tick, leaves_for_goal, leaves_for_hop,
}
import ./sky { Glider, Sky, are_apart, climb_rate, is_lawful, reaches, stand_apart }

// Whether rounding makes no difference to the cost of a glide, from this height or below.
spec fn is_sure(wind: Wind, from: Point, height: Int, to: Point) -> Bool {
  every ticks: Int {
    if ticks <= height and spans(wind, top_speed, from, to, ticks) {
      spans(wind, cruising_speed, from, to, ticks)
    }
  }
}

// Whether that's so of the glides from a point to the goal, and to every thermal.
pub spec fn is_sure_from(sky: Sky, from: Point, height: Int, goal: Point) -> Bool {
  is_sure(sky.wind, from, height, goal)
    and every thermal in sky.thermals { is_sure(sky.wind, from, height, thermal.at) }
}

// Whether it's so from the top of every thermal, and no two of them stand in the same place.
pub spec fn is_clear_cut(sky: Sky, goal: Point) -> Bool {
  are_apart(sky.thermals)
    and every thermal in sky.thermals { is_sure_from(sky, thermal.at, thermal.top, goal) }
}

// Checks all of that for some goals, and for a glider that's about to set out.
pub fn leaves_no_doubt(sky: Sky, start: Glider, goals: [Point]) -> Bool {
  claim if result {
    every goal in goals {
      is_clear_cut(sky, goal) and is_sure_from(sky, start.at, start.height, goal)
    }
  }

  ends = goals + sky.thermals.map(thermal => thermal.at)
  are_sure(sky.wind, start.at, start.height, ends)
    and sky.thermals.all(thermal => are_sure(sky.wind, thermal.at, thermal.top, ends))
    and stand_apart(sky.thermals)
}

fn are_sure(wind: Wind, from: Point, height: Int, ends: [Point]) -> Bool {
  claim if result {
    every to in ends { is_sure(wind, from, height, to) }
  }

  ends.all(
    to => wind.ticks_within(top_speed, from, to, height)
      == wind.ticks_within(cruising_speed, from, to, height)
  )
}

// Whether she can glide to the goal, or to a thermal by its deadline, with no help from rounding.
pub spec fn has_a_chance(sky: Sky, lines: Lifelines, glider: Glider) -> Bool {
  reaches(sky, glider, lines.goal) or any i in 0..sky.thermals.size {
    any n: Int { catches(sky, lines, cruising_speed, glider, i, n) }
  }
}

// She has a chance at any place that isn't lost, unless rounding decides her first glide. That can
// cost her a tick, which 4 m of height make up for.
pub proof fn hope_gives_a_chance(sky: Sky, lines: Lifelines, glider: Glider, higher: Glider) {
  require lines.deadlines.size == sky.thermals.size and not is_cut_off(sky, lines, glider)
  claim if is_sure_from(sky, glider.at, glider.height, lines.goal) {
    has_a_chance(sky, lines, glider)
  }

  claim if glider.height <= 1_000_000
      and higher.at == glider.at
      and higher.tick == glider.tick
      and higher.height == glider.height + 4 {
    has_a_chance(sky, lines, higher)
  }

  if glider.height <= 1_000_000
      and higher.at == glider.at
      and higher.tick == glider.tick
      and higher.height == glider.height + 4 {
    if spans(sky.wind, top_speed, glider.at, lines.goal, glider.height) {
      one_more_tick_is_enough(sky.wind, glider.at, lines.goal, glider.height)
      longer_is_enough(
        sky.wind,
        cruising_speed,
        glider.at,
        lines.goal,
        glider.height + 1,
        higher.height,
      )
    }
  }
}

// Flies by the deadlines until the goal is in reach, or she's down.
pub fn fly_for(sky: Sky, lines: Lifelines, start: Glider) -> Glider {
  proved require are_earned(sky, lines)
  claim if is_clear_cut(sky, lines.goal) and has_a_chance(sky, lines, start) {
    reaches(sky, result, lines.goal)
  }

  var glider = start
  while glider.is_flying() and not sky.is_in_reach(glider, lines.goal) {
    invariant if is_clear_cut(sky, lines.goal) and has_a_chance(sky, lines, start) {
      has_a_chance(sky, lines, glider)
    }

    glider = keep_the_chance(sky, lines, glider)
  }

  glider
}

// For one tick, she makes for any thermal whose deadline she can meet, or else climbs where she is.
fn keep_the_chance(sky: Sky, lines: Lifelines, glider: Glider) -> Glider {
  proved require are_earned(sky, lines)
    and glider.height > 0
    and not reaches(sky, glider, lines.goal)
  claim is_lawful(sky, glider, result)
  claim if is_clear_cut(sky, lines.goal) and has_a_chance(sky, lines, glider) {
    has_a_chance(sky, lines, result)
  }

  lag = climb_rate * glider.tick - glider.height
  for i, thermal in sky.thermals {
    invariant has_nowhere_to_go(sky, lines, glider, i)

    deadline = lines.deadlines[i] else continue
    ticks = sky.cost(glider.at, thermal.at)
    if 0 < ticks < glider.height and lag + lag_per_tick * ticks <= deadline {
      closer = sky.fly(glider, :toward(thermal.at))
      prove catches(sky, lines, cruising_speed, closer, i, ticks - 1)
      return closer
    }
  }

  higher = sky.fly(glider, :circle)
  prove every i in 0..sky.thermals.size {
    every n: Int {
      if is_clear_cut(sky, lines.goal) and catches(sky, lines, cruising_speed, glider, i, n) {
        has_a_chance(sky, lines, higher)
      }
    }
  } by {
    climbing_keeps_the_chance(sky, lines, glider, higher, i)
  }

  higher
}

// Whether none of the first `count` thermals can be caught, apart from the one that she's in.
spec fn has_nowhere_to_go(sky: Sky, lines: Lifelines, glider: Glider, count: Int) -> Bool {
  every i in 0..count {
    every n: Int {
      if catches(sky, lines, cruising_speed, glider, i, n) { sky.thermals[i].at == glider.at }
    }
  }
}

// The deadline of the thermal that she's in was earned by some glide, which she's only too low for.
proof fn climbing_keeps_the_chance(
  sky: Sky,
  lines: Lifelines,
  before: Glider,
  after: Glider,
  i: Int,
) {
  require are_earned(sky, lines) and is_clear_cut(sky, lines.goal) and 0 <= i < sky.thermals.size
  require has_nowhere_to_go(sky, lines, before, sky.thermals.size)
    and not reaches(sky, before, lines.goal)
  require catches(sky, lines, cruising_speed, before, i, 0)
  require if sky.thermals[i].lifts(before) {
    after.at == before.at
      and after.tick == before.tick + 1
      and after.height == min(before.height + climb_rate, sky.thermals[i].top)
  }

  claim has_a_chance(sky, lines, after)

  spec thermal = sky.thermals[i]
  spec deadline = lines.deadlines[i] else 0
  prove every ticks: Int {
    if leaves_for_goal(sky, lines, thermal, ticks, deadline) { has_a_chance(sky, lines, after) }
  } by {
    if ticks <= before.height {
      longer_is_enough(sky.wind, cruising_speed, thermal.at, lines.goal, ticks, before.height)
    }

    if ticks <= after.height {
      longer_is_enough(sky.wind, cruising_speed, thermal.at, lines.goal, ticks, after.height)
    }
  }

  prove every next in 0..sky.thermals.size {
    every ticks: Int {
      if next != i and leaves_for_hop(sky, lines, thermal, next, ticks, deadline) {
        has_a_chance(sky, lines, after)
      }
    }
  } by {
    prove spans(sky.wind, cruising_speed, thermal.at, sky.thermals[next].at, ticks)
    prove not catches(sky, lines, cruising_speed, before, next, ticks)
  }
}

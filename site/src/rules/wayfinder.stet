// Finds the quickest way to each village, by the thermals that she knows of.
//
// Climbing leaves her lag as it is (see hope.stet), and with less lag she's at every height sooner.
// So the best trail into a thermal is the one with the least lag, wherever she's going afterward,
// and one search for shortest paths serves all twelve villages.
import ./atlas { Village }
import ./geometry { Point }
import ./glide { cruising_speed }
import ./sky { Glider, Sky, Thermal, climb_rate }
import ./timetable { Leg, Way, are_joined, is_on, leads }

// Where she can get to from `start`, by the thermals in `known`.
pub type Survey {
  pub readonly sky: Sky,
  pub readonly known: List<Thermal>,
  pub readonly start: Glider,
  footholds: List<Foothold>,
}
  claim every foothold in @footholds { is_firm(@sky, @known, @start, foothold) }

// Somewhere that she can set out from: where she is now, or a thermal that `legs` take her into.
data Foothold { legs: List<Leg>, glider: Glider, thermal: Thermal? }

// Whether these legs really take her from `start` to `end`, and climb only in known thermals.
spec fn is_trail(sky: Sky, known: [Thermal], start: Glider, legs: [Leg], end: Glider) -> Bool {
  are_joined(sky, legs)
    and uses_only(known, legs)
    and if legs.size == 0 {
      end == start
    } else {
      leads(sky, start, legs[0]) and end == legs[legs.size - 1].end
    }
}

// Whether every climb is in a known thermal.
pub spec fn uses_only(known: [Thermal], legs: [Leg]) -> Bool {
  every leg in legs {
    if leg.thermal is some(thermal) { known.has(thermal) }
  }
}

// Whether she can really get to a foothold, still in the air, and its thermal lifts her there.
spec fn is_firm(sky: Sky, known: [Thermal], start: Glider, foothold: Foothold) -> Bool {
  is_trail(sky, known, start, foothold.legs, foothold.glider)
    and foothold.glider.height > 0
    and if foothold.thermal is some(thermal) {
      known.has(thermal) and sky.thermals.has(thermal) and thermal.lifts(foothold.glider)
    }
}

fn Foothold.lag(self) -> Int { climb_rate * @glider.tick - @glider.height }

pub fn Survey.new(sky: Sky, take known: List<Thermal>, start: Glider) -> Survey {
  proved require every thermal in known { sky.thermals.has(thermal) }
  claim result.sky == sky and result.known == old known and result.start == start

  footholds = find_footholds(sky, known, start)
  Survey { sky, known, start, footholds }
}

// The best trail into each known thermal that she can get to, from the least lag to the most.
fn find_footholds(sky: Sky, known: [Thermal], glider: Glider) -> List<Foothold> {
  proved require every thermal in known { sky.thermals.has(thermal) }
  claim every foothold in result { is_firm(sky, known, glider, foothold) }

  var found = List<Foothold>()
  if not glider.is_flying() { return found }

  // If she's in a thermal already, she loses nothing by finishing its climb.
  here = known.first_where(it => it.lifts(glider))
  var next = Foothold { legs: [], glider, thermal: here }
  var waiting = List<Foothold>(), unvisited = known.filter(it => it != here)
  loop {
    invariant is_firm(sky, known, glider, next)
    invariant every foothold in found { is_firm(sky, known, glider, foothold) }
    invariant every foothold in waiting { is_firm(sky, known, glider, foothold) }
    invariant every thermal in unvisited { known.has(thermal) }

    for thermal in unvisited {
      if next.hop_to(sky, thermal) is some(arrival) { offer(edit waiting, arrival) }
    }

    found.push(next)
    least = waiting.map(it => it.lag()).min() else return found
    next = waiting.remove(waiting.find_where(it => it.lag() == least) else panic("one has it"))
    unvisited.retain(it => it != next.thermal)
  }
}

// Keeps the better of two trails into the same thermal.
fn offer(edit waiting: List<Foothold>, take arrival: Foothold) {
  if waiting.any(it => it.thermal == arrival.thermal and it.lag() <= arrival.lag()) { return }
  waiting.retain(it => it.thermal != arrival.thermal)
  waiting.push(arrival)
}

// The quickest way to a village that isn't in reach. Of two that tie, it takes the earlier
// foothold, so she never climbs on past the height that brings the village into reach.
pub fn Survey.way_to(self, village: Village) -> Way? {
  claim if result is some(way) {
    way.village == village and is_on(@sky, @start, way) and uses_only(@known, way.legs)
  }

  (_, way) = try @footholds
    .filter_map(foothold => foothold.last_glide(@sky, village))
    .min_by(((lag, _)) => lag)
  way
}

// She climbs until the village is in reach. This also gives the lag that she comes to it with.
fn Foothold.last_glide(self, sky: Sky, village: Village) -> (Int, Way)? {
  claim every known: List<Thermal> {
    every start: Glider {
      if is_firm(sky, known, start, self) and result is some((_, way)) {
        way.village == village and is_on(sky, start, way) and uses_only(known, way.legs)
      }
    }
  }

  cost = try sky.wind.ticks_within(cruising_speed, @glider.at, village.at(), @ceiling())
  (legs, top) = try @climb(@ticks_to(cost))

  // She holds over the village for the meter or two that she has left.
  landing = glide(top, village.at(), top.height)
  (@lag() + (climb_rate + 1) * cost, Way { village, legs: legs + [landing] })
}

// She climbs for as long as each tick gains its whole 3 m. The last meter or two cost a tick of
// their own, so she takes them only if the glide needs them.
fn Foothold.hop_to(self, sky: Sky, thermal: Thermal) -> Foothold? {
  cost = try sky.wind.ticks_within(cruising_speed, @glider.at, thermal.at, @ceiling() - 1)
  (legs, top) = try @climb(max((@ceiling() - @glider.height) / climb_rate, @ticks_to(cost + 1)))
  hop = glide(top, thermal.at, cost)
  if cost == 0 or not thermal.lifts(hop.end) { return none }
  Foothold { legs: legs + [hop], glider: hop.end, thermal }
}

// The highest that she can get here, before the thermal's top or its death stops her.
fn Foothold.ceiling(self) -> Int {
  thermal = @thermal else return @glider.height
  min(thermal.top, @glider.height + climb_rate * (thermal.dies - @glider.tick))
}

// How long she has to climb to be at least so high.
fn Foothold.ticks_to(self, height: Int) -> Int {
  max(height - @glider.height, 0).ceil_div(climb_rate)
}

// Her legs so far, and where she is, after a climb of so many ticks. It's none if she'd have come
// to this thermal for nothing, since gliding straight past it is no worse.
fn Foothold.climb(self, ticks: Int) -> (List<Leg>, Glider)? {
  if ticks == 0 {
    return if @legs.is_empty() { (@legs, @glider) } else { none }
  }

  height = min(@glider.height + climb_rate * ticks, @ceiling())
  end = Glider { at: @glider.at, height, tick: @glider.tick + ticks }
  (@legs + [Leg { thermal: @thermal, end }], end)
}

fn glide(from: Glider, to: Point, ticks: Int) -> Leg {
  Leg {
    thermal: none,
    end: Glider { at: to, height: from.height - ticks, tick: from.tick + ticks },
  }
}

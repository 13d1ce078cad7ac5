// Finds the quickest way to each village, by the thermals that she knows of.
//
// Climbing leaves her lag as it is (see hope.stet), and with less lag she's at every height sooner.
// So the best way into a thermal is the one with the least lag, wherever she's going afterward, and
// one search for shortest paths serves all twelve villages.
import ./atlas { Village }
import ./geometry { Point }
import ./glide { cruising_speed }
import ./sky { Glider, Sky, Thermal, climb_rate }
import ./timetable { Leg, Way }

// Somewhere that she can set out from: where she is now, or a thermal that `legs` take her into.
pub data Foothold { legs: List<Leg>, glider: Glider, thermal: Thermal? }

fn Foothold.lag(self) -> Int { climb_rate * @glider.tick - @glider.height }

// The best way into each known thermal that she can get to, from the least lag to the most.
pub fn find_footholds(sky: Sky, known: [Thermal], glider: Glider) -> List<Foothold> {
  var found = List<Foothold>()
  if not glider.is_flying() { return found }

  // If she's in a thermal already, she loses nothing by finishing its climb.
  here = known.first_where(it => it.lifts(glider))
  var next = Foothold { legs: [], glider, thermal: here }
  var waiting = List<Foothold>(), unvisited = known.filter(it => it != here)
  loop {
    for thermal in unvisited {
      if next.hop_to(sky, thermal) is some(arrival) { offer(edit waiting, arrival) }
    }

    found.push(next)
    least = waiting.map(it => it.lag()).min() else return found
    next = waiting.remove(waiting.find_where(it => it.lag() == least) else panic("one has it"))
    unvisited.retain(it => it != next.thermal)
  }
}

// Keeps the better of two ways into the same thermal.
fn offer(edit waiting: List<Foothold>, take arrival: Foothold) {
  if waiting.any(it => it.thermal == arrival.thermal and it.lag() <= arrival.lag()) { return }
  waiting.retain(it => it.thermal != arrival.thermal)
  waiting.push(arrival)
}

// The quickest way to a village that isn't in reach. Of two that tie, it takes the earlier
// foothold, so she never climbs on past the height that brings the village into reach.
pub fn way_from(sky: Sky, footholds: [Foothold], village: Village) -> Way? {
  (_, way) = try footholds
    .filter_map(foothold => foothold.last_glide(sky, village))
    .min_by(((lag, _)) => lag)
  way
}

// She climbs until the village is in reach. This also gives the lag that she comes to it with.
fn Foothold.last_glide(self, sky: Sky, village: Village) -> (Int, Way)? {
  cost = try sky.wind.ticks_within(cruising_speed, @glider.at, village.at(), @ceiling())
  (legs, top) = try @climb(@ticks_to(cost))

  // She holds over the village for the meter or two that she has left.
  landing = glide(top, village.at(), top.height)
  (@lag() + (climb_rate + 1) * cost, Way { village, legs: legs + [landing] })
}

// She climbs for as long as each tick gains its whole 3 m. The last meter or two cost a tick of
// their own, so she takes them only if the glide needs them.
fn Foothold.hop_to(self, sky: Sky, thermal: Thermal) -> Foothold? {
  cost = try sky.wind.ticks_within(cruising_speed, @glider.at, thermal.at, @ceiling() - 1)
  (legs, top) = try @climb(max((@ceiling() - @glider.height) / climb_rate, @ticks_to(cost + 1)))
  hop = glide(top, thermal.at, cost)
  if not thermal.lifts(hop.end) { return none }
  Foothold { legs: legs + [hop], glider: hop.end, thermal }
}

// The highest that she can get here, before the thermal's top or its death stops her.
fn Foothold.ceiling(self) -> Int {
  thermal = @thermal else return @glider.height
  min(thermal.top, @glider.height + climb_rate * (thermal.dies - @glider.tick))
}

// How long she has to climb to be at least so high.
fn Foothold.ticks_to(self, height: Int) -> Int {
  max(height - @glider.height, 0).ceil_div(climb_rate)
}

// Her legs so far, and where she is, after a climb of so many ticks. It's none if she'd have come
// to this thermal for nothing, since gliding straight past it is no worse.
fn Foothold.climb(self, ticks: Int) -> (List<Leg>, Glider)? {
  if ticks == 0 {
    return if @legs.is_empty() { (@legs, @glider) } else { none }
  }

  height = min(@glider.height + climb_rate * ticks, @ceiling())
  end = Glider { at: @glider.at, height, tick: @glider.tick + ticks }
  (@legs + [Leg { thermal: @thermal, end }], end)
}

fn glide(from: Glider, to: Point, ticks: Int) -> Leg {
  Leg {
    thermal: none,
    end: Glider { at: to, height: from.height - ticks, tick: from.tick + ticks },
  }
}

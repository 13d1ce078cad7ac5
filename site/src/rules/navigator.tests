// A pilot for tests, who finds a route to a village by trying thermal after thermal. She works
// forward from where she is, and shares nothing with hope.stet, which works backward.
import ../helpers/flights { fly_out }
import ./atlas { Village }
import ./flight { Flight }
import ./geometry { Point }
import ./sky { Glider, Sky, Thermal }

// The thermals to climb in to get to a goal, in order. It's none if she can't get there.
pub fn find_route(sky: Sky, glider: Glider, goal: Point) -> List<Thermal>? {
  var visits: List<Visit> = [Visit { glider, route: [] }]
  var best = Map<Point, Int>(), next = 0
  while visits.get(next) is some(found) {
    visit = copy found
    next += 1
    if glide(sky, visit.glider, goal, 0) is not none { return visit.route }
    for thermal in sky.thermals {
      arrived = glide(sky, visit.glider, thermal.at, 1) else continue

      // Coming back is only worth it if she's further on with the climb than last time.
      progress = arrived.height - 3 * arrived.tick
      if best.get(thermal.at) is some(before) and before >= progress { continue }
      best[thermal.at] = progress
      visits.push(Visit { glider: arrived, route: visit.route + [thermal] })
    }
  }

  none
}

data Visit { glider: Glider, route: List<Thermal> }

// She climbs where she is for just as long as it takes to get to a point with `spare` meters left.
fn glide(sky: Sky, from: Glider, to: Point, spare: Int) -> Glider? {
  ticks = sky.cost(from.at, to)
  var glider = from
  if glider.height < ticks + spare {
    thermal = try sky.thermals.first_where(it => it.at == from.at)
    climb = (ticks + spare - from.height).ceil_div(3)
    if from.height == 0 or ticks + spare > thermal.top or from.tick + climb > thermal.dies {
      return none
    }

    glider.height = min(from.height + 3 * climb, thermal.top)
    glider.tick += climb
  }

  Glider { at: to, height: glider.height - ticks, tick: glider.tick + ticks }
}

// Looks for a route, and really flies it by the pilot's choices. Unlike a player, she can choose a
// thermal that isn't on her map.
pub fn can_land_in(start: Flight, village: Village) -> Bool {
  sky = start.day.sky
  route = find_route(sky, start.glider(), village.at()) else return false
  var flight = copy start
  for thermal in route {
    climb_for(edit flight, thermal.at, 1)
    flight.circle_at(thermal.at)
    while flight.glider().is_flying() and flight.glider().at != thermal.at { flight.tick() }
  }

  climb_for(edit flight, village.at(), 0)
  flight.land_at(village)
  fly_out(edit flight)
  flight.journey.settled_in() == village
}

fn climb_for(edit flight: Flight, to: Point, spare: Int) {
  needed = flight.day.sky.cost(flight.glider().at, to) + spare
  flight.circle_at(flight.glider().at)
  while 0 < flight.glider().height < needed { flight.tick() }
}

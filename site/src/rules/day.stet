// A day's weather and storks, which follow from its number.
import random
import ./atlas { Village, all_places, home, point_at }
import ./best_pilot { is_clear_cut, leaves_no_doubt }
import ./geometry { Point, kilometer }
import ./glide { Wind }
import ./ground { ground_at }
import ./journey { Journey }
import ./sky { Sky, Thermal }
import ./storks { Flock, plan_flock }

const release_height = 600

// The thermal at the edge of the home airfield, where the first flock is waiting.
const first_thermal = Thermal { at: point_at(16, 39), top: 1050, dies: 3300 }

pub data Day {
  number: Int,
  sky: Sky,
  flocks: List<Flock>,
  // The thermals that have a cloud on top. The rest can't be seen until something gives them away.
  clouds: List<Point>,
}

// Weather is drawn until it's fair: the storks get to the coast, every ending is possible, and none
// hangs on a rounding.
pub fn Day.new(number: Int) -> Day {
  // So nothing is mourned late, as `Journey.can_get_to` says.
  claim every village: Village { is_clear_cut(result.sky, village.at()) }

  // She can really fly from take-off to each of the twelve.
  claim every village: Village { result.take_off().can_get_to(village) }

  var rng = random.new(number)
  loop {
    sky = Sky { wind: draw_wind(edit rng), thermals: draw_thermals(edit rng) }
    clouds = sky.thermals.filter(it => it == first_thermal or rng.chance(0.65)).map(it => it.at)
    day = Day { number, sky, flocks: plan_flocks(edit rng, sky), clouds }
    if not day.flocks.all(flock => ends_well(sky, flock)) { continue }
    start = day.take_off()
    if start.losses.is_empty()
        and leaves_no_doubt(sky, start.glider, Village.all.map(it => it.at())) {
      return day
    }
  }
}

pub fn Day.take_off(self) -> Journey {
  Journey(
    @sky,
    Point { x: home.at().x + 2 * kilometer, y: home.at().y + kilometer },
    release_height,
  )
}

// The wind is always somewhat westerly, so it's easier to leave than to go back.
fn draw_wind(edit rng: random.Rng) -> Wind {
  Wind { x: rng.between(250, 750), y: rng.between(-600, 600) }
}

// Thermals stand on a loose grid with gaps in it, on dry land and clear of the places on the map.
fn draw_thermals(edit rng: random.Rng) -> List<Thermal> {
  var thermals: List<Thermal> = [first_thermal]
  for column in 0..7 {
    for row in 0..5 {
      thermal = draw_thermal(edit rng, 26 + 15 * column, 9 + 15 * row)
      is_clear = not all_places().any(place => place.at().is_near(thermal.at, 4 * kilometer))
      if is_clear and ground_at(thermal.at) == :field and rng.chance(0.9) { thermals.push(thermal) }
    }
  }

  thermals
}

// The day dies from the west, at about the pace of the storks.
fn draw_thermal(edit rng: random.Rng, east: Int, south: Int) -> Thermal {
  at = point_at(east + rng.between(-4, 4), south + rng.between(-4, 4))
  Thermal { at, top: 50 * rng.between(14, 23), dies: 2200 + 58 * east + rng.between(-700, 700) }
}

// One flock sets out with her, and two more join from the north and the south.
fn plan_flocks(edit rng: random.Rng, sky: Sky) -> List<Flock> {
  starts = [(first_thermal.at, 440), (point_at(30, 10), 1500), (point_at(30, 70), 1700)]
  starts.map(((near, leaves)) => {
    first = sky.thermals.min_by(thermal => sky.cost(near, thermal.at)) else first_thermal
    plan_flock(sky, first, leaves, near.y + rng.between(-8, 8) * kilometer)
  })
}

// Whether a flock gets near the coast, and leaves a follower there with a village to glide to.
fn ends_well(sky: Sky, flock: Flock) -> Bool {
  last = flock.last_stop().thermal
  last.at.x >= 108 * kilometer and Village.all.any(it => sky.cost(last.at, it.at()) <= last.top)
}

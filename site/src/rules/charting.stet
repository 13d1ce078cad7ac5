// Which thermals are on her map.
import ./atlas { Caller }
import ./day { Day }
import ./geometry { kilometer }
import ./sky { Glider, Sky, Thermal }
import ./storks { has_shown }

// She can feel a thermal from this far away, and find its core.
const feeling_range = 3 * kilometer

// A living thermal that she can feel from where she is.
pub fn felt_thermal(sky: Sky, glider: Glider) -> Thermal? {
  sky.thermals.first_where(
    it => it.is_alive(glider.tick) and it.at.is_near(glider.at, feeling_range)
  )
}

pub fn feel_around(edit felt: List<Thermal>, sky: Sky, glider: Glider) {
  claim every thermal in old felt { felt.has(thermal) }

  felt.append(
    sky.thermals.filter(it => it.at.is_near(glider.at, feeling_range) and not felt.has(it))
  )
}

// The living thermals that she knows of: by a cloud, by the storks, by feel, or from Benedek.
pub fn charted_thermals(day: Day, called: [Caller], felt: [Thermal], tick: Int) -> List<Thermal> {
  claim every thermal: Thermal {
    result.has(thermal)
      == (day.sky.thermals.has(thermal)
        and tick < thermal.dies
        and is_charted(day, called, felt, tick, thermal))
  }

  day.sky.thermals.filter(thermal => {
    thermal.is_alive(tick)
      and (day.clouds.has(thermal.at)
        or day.flocks.any(flock => flock.shows(thermal, tick))
        or felt.has(thermal)
        or called.has(:benedek))
  })
}

// Whether something has given a thermal away by this tick.
pub spec fn is_charted(
  day: Day,
  called: [Caller],
  felt: [Thermal],
  tick: Int,
  thermal: Thermal,
) -> Bool {
  day.clouds.has(thermal.at)
    or felt.has(thermal)
    or called.has(:benedek)
    or any flock in day.flocks { has_shown(flock, thermal, tick) }
}

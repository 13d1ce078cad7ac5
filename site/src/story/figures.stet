// Times, winds and distances, in words.
import math
import ../rules/geometry { Point, centimeter, kilometer }
import ../rules/glide { Wind }
import ../rules/ticks { seconds_per_tick, start_hour }
import ./wording { figure_drops_out, names_only, numbers_name_nothing, unnumbered }

// The time of day at a tick, such as "3:05 pm".
pub fn clock(tick: Int) -> Text {
  require tick >= 0
  claim unnumbered(result) == ": pm"

  minutes = start_hour * 60 + tick * seconds_per_tick / 60
  "{minutes / 60 - 12}:{(minutes % 60).zero_pad(2)} pm"
}

// The wind as a forecast gives it, such as "11 km/h from the north-west".
pub fn describe_wind(wind: Wind) -> Text {
  claim is_forecast(result)

  speed =
    F64(wind.x).hypot(F64(wind.y)) / F64(kilometer / centimeter) * 3600.0 / F64(seconds_per_tick)
  (figure, direction) = (speed.round().to_int_clamped(0, 999), compass_point(-wind.x, -wind.y))
  proof figure_drops_out(figure, " km/h from the ", direction)
  "{figure} km/h from the {direction}"
}

// Where one point is from another, such as "12 km north-east" or "300 m south".
pub fn describe_whereabouts(from: Point, to: Point) -> Text {
  claim are_whereabouts(result)

  if from == to { return "right here" }
  meters = max(from.meters_to(to), 1)
  direction = compass_point(to.x - from.x, to.y - from.y)
  (figure, unit) = if meters < 1000 { (meters, " m ") } else { ((meters + 500) / 1000, " km ") }
  proof figure_drops_out(figure, unit, direction)
  "{figure}{unit}{direction}"
}

const compass: List<Text> = [
  "east", "south-east", "south", "south-west", "west", "north-west", "north", "north-east",
]

fn compass_point(x: Int, y: Int) -> Text {
  claim compass.has(result) and unnumbered(result) == result

  eighths = (F64(y).atan2(F64(x)) / math.tau * 8.0).round().to_int_clamped(-4, 4)
  compass[eighths.floor_mod(8)]
}

// The rest is for the memoir's proofs, and shows that these words name no place.

pub spec fn is_forecast(text: [u8]) -> Bool {
  any point in compass { unnumbered(text) == " km/h from the " + point }
}

pub spec fn are_whereabouts(text: [u8]) -> Bool {
  text == "right here" or any point in compass {
    unnumbered(text) == " m " + point or unnumbered(text) == " km " + point
  }
}

pub proof fn forecast_names_nothing(forecast: [u8]) {
  require is_forecast(forecast)
  claim names_only("The wind was " + forecast, [])

  prove every i in 0..8 {
    if unnumbered(forecast) == " km/h from the " + compass[i] {
      names_only("The wind was " + unnumbered(forecast), [])
    }
  } by {
    compass_names_nothing(i)
  }

  numbers_name_nothing("The wind was " + forecast, [])
}

pub proof fn whereabouts_name_nothing(text: [u8]) {
  require are_whereabouts(text)
  claim names_only(" " + text + " of ", []) and not text.has('@')

  if text != "right here" {
    prove every i in 0..8 {
      if unnumbered(text) == " m " + compass[i] or unnumbered(text) == " km " + compass[i] {
        names_only(" " + unnumbered(text) + " of ", []) and not unnumbered(text).has('@')
      }
    } by {
      compass_names_nothing(i)
    }

    numbers_name_nothing(" " + text + " of ", [])
  }
}

proof fn compass_names_nothing(i: Int) {
  require 0 <= i < 8
  claim names_only("The wind was " + (" km/h from the " + compass[i]), [])
  claim names_only(" " + (" m " + compass[i]) + " of ", [])
  claim names_only(" " + (" km " + compass[i]) + " of ", [])
  claim not compass[i].bytes.has('@')
}

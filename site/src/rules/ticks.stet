// How her clock goes with the ticks that time passes in.

pub const seconds_per_tick = 2

// She takes off at 2:00 pm, which is tick 0.
pub const start_hour = 14

// The tick at which the clock shows this time.
pub fn tick_at(hour: Int, minute: Int) -> Int {
  ((hour - start_hour) * 60 + minute) * 60 / seconds_per_tick
}

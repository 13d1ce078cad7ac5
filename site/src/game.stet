// The flight that's on the page, and the passing of its time.
import ./rules/day { Day }
import ./rules/flight { Flight }

// A minute of her afternoon passes in each second.
const ticks_per_second = 30.0

pub var current = Flight(Day(1))

task pass_time {
  run while @current.glider().is_flying()

  var last_frame = await Window.next_frame(), due = 0.0
  loop {
    now = await Window.next_frame()

    // A hidden tab gets no frames, and she shouldn't sink while nobody is looking.
    due += min(now - last_frame, 250.0) / 1000.0 * ticks_per_second
    last_frame = now
    while due >= 1.0 {
      @current.tick()
      due -= 1.0
    }
  }
}

// Tells the map when a press is the second half of a double click or tap that began off it. The
// first half may have taken away whatever lay there, as "Back to the sky" does.
import browser
import ../map/camera { Spot }

// A second half comes within so many milliseconds, and so many pixels, of the first.
const longest_wait = 500.0
const furthest_slip = 30.0

// `at` is from the window's corner, since the first half may move or replace the canvas.
data Half { at: Spot, time: F64 }

var first_halves: List<Half> = []

// The page calls this for every press. It hears none from inside a dialog, so one that can lie over
// a flight has to call it too.
pub fn note_press(event: PointerEvent) {
  if browser.event_of(event.handle)?.target?.as<HTMLCanvasElement>() is not none { return }
  @first_halves.retain(first => event.time_stamp - first.time <= longest_wait)
  @first_halves.push(Half { at: spot_in_window(event), time: event.time_stamp })
}

pub fn began_off_map(event: PointerEvent) -> Bool {
  @first_halves.any(first => {
    event.time_stamp - first.time <= longest_wait
      and (spot_in_window(event) - first.at).length() <= furthest_slip
  })
}

fn spot_in_window(event: PointerEvent) -> Spot { Spot { x: event.client_x, y: event.client_y } }

// Follows the pointer on the map, and steers her for a click or a drag.
import browser
import ../game
import ../map/brush { label_width }
import ../map/camera { Camera, Spot }
import ../map/clearing { openings }
import ../map/marks { Target, marks_of }
import ../map/pointing { bearing_at, target_at }
import ../rules/flight { Course }
import ./stage { covers_of }

// How many pixels a press can wander, and still be a click.
const click_slack = 10.0

// What was pressed, where, and the course that she was on just then.
data Click { target: Target, pixel: Spot, course: Course }

// What a press that's still down has left to do. One on open country goes on steering for as long
// as it's dragged. A drag doesn't take her off a way, so there a press waits to see whether it's a
// click.
type Press = steering | waiting(Click)

var held: Press? = none

pub var is_over_mark = false

pub fn hover(view: Camera, event: PointerEvent) {
  @is_over_mark = target_under(view, spot_on_map(event)) is not :open_country(_)
}

pub fn press(view: Camera, event: PointerEvent) {
  if event.button != 0 { return }
  let_go()
  if is_stray_second_half(event) { return }
  pixel = spot_on_map(event)
  target = target_under(view, pixel)
  if game.current.course is :fly(_) {
    @held = Press.waiting(Click { target, pixel, course: game.current.course })
    return
  }

  if target is :open_country(_) { @held = Press.steering }
  game.head_for(target, event.handle)
}

pub fn drag(view: Camera, event: PointerEvent) {
  pixel = spot_on_map(event)
  match @held {
    some(:steering) => game.drag_toward(bearing_at(view, game.current, pixel), event.handle)
    some(:waiting(click)) => if (pixel - click.pixel).length() > click_slack { let_go() }
    none => {}
  }
}

// A choice that was made while the press was held outranks it.
pub fn release(event: PointerEvent) {
  if @held is some(:waiting(click)) and click.course == game.current.course {
    game.head_for(click.target, event.handle)
  }

  let_go()
}

pub fn let_go() { @held = none }

fn target_under(view: Camera, pixel: Spot) -> Target {
  canvas = document.element("canvas#map")
  pen = canvas.get_context("2d") else panic("the map has been painted")
  marks = marks_of(view, game.current, (words, style) => label_width(pen, words, style))
  target_at(view, game.current, marks, openings(view.size, covers_of(canvas)), pixel)
}

fn spot_on_map(event: PointerEvent) -> Spot { Spot { x: event.x, y: event.y } }

// Double clicks. The first half of one may take away whatever lay over the map, as "Back to the
// sky" does, and then the second half strays onto it.

// A second half comes within so many milliseconds, and so many pixels, of the first.
const longest_wait = 500.0
const furthest_slip = 30.0

// `at` is from the window's corner, since the first half may move or replace the canvas.
data Half { at: Spot, time: F64 }

var first_halves: List<Half> = []

// The page calls this for every press. It hears none from inside a dialog, so one that can lie over
// a flight has to call it too.
pub fn note_press(event: PointerEvent) {
  if browser.event_of(event.handle)?.target?.as<HTMLCanvasElement>() is not none { return }
  @first_halves.retain(first => event.time_stamp - first.time <= longest_wait)
  @first_halves.push(Half { at: spot_in_window(event), time: event.time_stamp })
}

// Whether a press is the second half of a double click or tap that began off the map.
fn is_stray_second_half(event: PointerEvent) -> Bool {
  @first_halves.any(first => {
    event.time_stamp - first.time <= longest_wait
      and (spot_in_window(event) - first.at).length() <= furthest_slip
  })
}

fn spot_in_window(event: PointerEvent) -> Spot { Spot { x: event.client_x, y: event.client_y } }

// The canvas, which is painted afresh on every frame, and steers her when it's pressed.
import browser
import ../game
import ../map/brush { label_width }
import ../map/camera { Area, Camera, Spot }
import ../map/clearing { Screen, near_view, openings, whole_view }
import ../map/marks { Target, marks_of }
import ../map/pointing { bearing_at, target_at }
import ../map/scene { new_scene }
import ../rules/flight { Course }
import ./presses { began_off_map }

// How many pixels a press can wander, and still be a click.
const click_slack = 10.0

// What was pressed, where, and the course that she was on just then.
data Press { target: Target, pixel: Spot, course: Course }

var lens: Camera? = none

// A press on open country goes on steering for as long as it's dragged.
var is_steering = false
var is_over_mark = false

// A drag doesn't take her off a way, so there a press waits to see whether it's a click.
var held: Press? = none

pub view Chart() {
  <canvas
    id="map"
    role="img"
    aria-label="The map, with the country that you can still glide to in sunlight"
    class.over-mark={@is_over_mark}
    on.mount={
      // Each flight has its own canvas, and the last one may have gone in the middle of a drag.
      let_go()
      await animate(element)
    }
    on.pointerdown={press(event)}
    on.pointermove={drag(event)}
    on.pointerup={release(event)}
    on.pointercancel={let_go()}
  ></canvas>

  // The style sheet gives this whatever room the instruments and the controls leave.
  <div id="clearing"></div>
}

fn press(event: PointerEvent) {
  view = @lens else return
  if event.button != 0 { return }
  let_go()
  if began_off_map(event) { return }
  pixel = Spot { x: event.x, y: event.y }
  target = target_under(view, pixel)
  if game.current.course is :fly(_) {
    @held = Press { target, pixel, course: game.current.course }
    return
  }

  @is_steering = target is :open_country(_)
  game.head_for(target, event.handle)
}

// A choice that was made while the press was held outranks it.
fn release(event: PointerEvent) {
  if @held is some(click) and click.course == game.current.course {
    game.head_for(click.target, event.handle)
  }

  let_go()
}

fn let_go() {
  @is_steering = false
  @held = none
}

fn drag(event: PointerEvent) {
  view = @lens else return
  pixel = Spot { x: event.x, y: event.y }
  @is_over_mark = target_under(view, pixel) is not :open_country(_)
  if @held is some(click) and (pixel - click.pixel).length() > click_slack { @held = none }
  if @is_steering {
    game.drag_toward(bearing_at(view, game.current, pixel), event.handle)
  }
}

fn target_under(view: Camera, pixel: Spot) -> Target {
  canvas = document.element("canvas#map")
  pen = canvas.get_context("2d") else panic("the map has been painted")
  marks = marks_of(view, game.current, (words, style) => label_width(pen, words, style))
  target_at(view, game.current, marks, openings(view.size, covers_of(canvas)), pixel)
}

// What lies over the map and hides it. A passing notice doesn't.
fn covers_of(canvas: HTMLCanvasElement) -> List<Area> {
  map = canvas.get_bounding_client_rect()
  document.query_selector_all(".instruments, #situation, .stage button").map(cover => {
    box = cover.get_bounding_client_rect()
    from = Spot { x: box.x - map.x, y: box.y - map.y }
    Area { from, to: from + Spot { x: box.width, y: box.height } }
  })
}

fn animate(canvas: HTMLCanvasElement) {
  pen = canvas.get_context("2d") else return
  gap = document.element("div#clearing")
  var picture = new_scene() else return
  var last_frame = await Window.next_frame()
  loop {
    now = await Window.next_frame()
    seconds = min(now - last_frame, 250.0) / 1000.0
    last_frame = now
    goal = wanted_view(Screen { size: fit(canvas, pen), clearing: area_of(gap) })
    view = (@lens else goal).eased_to(goal, 1.0 - (-3.0 * seconds).exp())
    @lens = view
    picture.animate(game.current, seconds)
    picture.paint(pen, view, game.current, game.standings, game.opened)
  }
}

fn wanted_view(screen: Screen) -> Camera {
  if game.shows_whole_map or not game.current.glider().is_flying() { return whole_view(screen) }
  near_view(game.current.day.sky, game.current.glider(), screen)
}

// Where an element is on the stage, which the canvas fills.
fn area_of(element: HTMLDivElement) -> Area {
  from = Spot { x: F64(element.offset_left), y: F64(element.offset_top) }
  Area { from, to: from + Spot { x: F64(element.offset_width), y: F64(element.offset_height) } }
}

// Gives the canvas the screen's own pixels, and returns its size in the page's.
fn fit(canvas: HTMLCanvasElement, pen: CanvasRenderingContext2D) -> Spot {
  size = Spot { x: F64(max(canvas.client_width, 1)), y: F64(max(canvas.client_height, 1)) }
  ratio = min(window.device_pixel_ratio, 2.0)
  width = (size.x * ratio).round().to_int_clamped(1, 8192)
  height = (size.y * ratio).round().to_int_clamped(1, 8192)
  if canvas.width != width { canvas.width = width }
  if canvas.height != height { canvas.height = height }
  pen.set_transform(ratio, 0, 0, ratio, 0, 0)
  size
}

// The canvas, which is painted afresh on every frame. presses.stet follows the pointer on it.
import browser
import ../game
import ../map/camera { Camera }
import ../map/clearing { Screen, near_view, whole_view }
import ../map/scene { new_scene }
import ./presses
import ./stage { clearing_in, fit }

// The view that was last painted. There's none before the first frame.
var lens: Camera? = none

pub view Chart() {
  <canvas
    id="map"
    role="img"
    aria-label="The map, with the country that you can still glide to in sunlight"
    class.over-mark={presses.is_over_mark}
    on.mount={
      // Each flight has its own canvas, and the last one may have gone in the middle of a drag.
      presses.let_go()
      await animate(element)
    }
    on.pointerdown={if @lens is some(view) { presses.press(view, event) }}
    on.pointermove={
      if @lens is some(view) {
        presses.hover(view, event)
        presses.drag(view, event)
      }
    }
    on.pointerup={presses.release(event)}
    on.pointercancel={presses.let_go()}
  ></canvas>

  // The style sheet gives this whatever room the instruments and the controls leave.
  <div id="clearing"></div>
}

fn animate(canvas: HTMLCanvasElement) {
  pen = canvas.get_context("2d") else return
  cell = document.element("div#clearing")
  var picture = new_scene() else return
  var last_frame = await Window.next_frame()
  loop {
    now = await Window.next_frame()
    seconds = min(now - last_frame, 250.0) / 1000.0
    last_frame = now
    goal = wanted_view(Screen { size: fit(canvas, pen), clearing: clearing_in(cell) })
    view = (@lens else goal).eased_to(goal, 1.0 - (-3.0 * seconds).exp())
    @lens = view
    picture.animate(game.current, seconds)
    picture.paint(pen, view, game.current, game.standings, game.opened)
  }
}

fn wanted_view(screen: Screen) -> Camera {
  if game.shows_whole_map or not game.current.glider().is_flying() { return whole_view(screen) }
  near_view(game.current.day.sky, game.current.glider(), screen)
}

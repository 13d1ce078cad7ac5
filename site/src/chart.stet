// The canvas, which is painted afresh on every frame.
import browser
import ./game
import ./map/camera { Spot, framing, reach_of }
import ./map/scene { new_scene }

pub view Chart() {
  <canvas role="img" aria-label="The map" on.mount={await animate(element)}></canvas>
}

fn animate(canvas: HTMLCanvasElement) {
  pen = canvas.get_context("2d") else return
  var picture = new_scene() else return
  var last_frame = await Window.next_frame()
  loop {
    now = await Window.next_frame()
    picture.animate(game.current, min(now - last_frame, 250.0) / 1000.0)
    last_frame = now
    size = fit(canvas, pen)
    view = framing(reach_of(game.current.day.sky, game.current.glider()), size)
    picture.paint(pen, view, game.current)
  }
}

// Gives the canvas the screen's own pixels, and returns its size in the page's.
fn fit(canvas: HTMLCanvasElement, pen: CanvasRenderingContext2D) -> Spot {
  size = Spot { x: F64(max(canvas.client_width, 1)), y: F64(max(canvas.client_height, 1)) }
  ratio = min(window.device_pixel_ratio, 2.0)
  width = (size.x * ratio).round().to_int_clamped(1, 8192)
  height = (size.y * ratio).round().to_int_clamped(1, 8192)
  if canvas.width != width { canvas.width = width }
  if canvas.height != height { canvas.height = height }
  pen.set_transform(ratio, 0, 0, ratio, 0, 0)
  size
}

// Measures the stage: the canvas that fills it, and what lies over that.
//
// The covers are measured exactly, since a sliver of a mark may show beside one. The clearing is
// measured in whole pixels, and the view is fitted to that. The layout falls between pixels, so
// measuring either as the other is measured would move the map, or change what a click chooses.
import browser
import ../map/camera { Area, Spot }

// Gives the canvas the screen's own pixels, and returns its size in the page's.
pub fn fit(canvas: HTMLCanvasElement, pen: CanvasRenderingContext2D) -> Spot {
  size = Spot { x: F64(max(canvas.client_width, 1)), y: F64(max(canvas.client_height, 1)) }
  ratio = min(window.device_pixel_ratio, 2.0)
  width = (size.x * ratio).round().to_int_clamped(1, 8192)
  height = (size.y * ratio).round().to_int_clamped(1, 8192)
  if canvas.width != width { canvas.width = width }
  if canvas.height != height { canvas.height = height }
  pen.set_transform(ratio, 0, 0, ratio, 0, 0)
  size
}

// `cell` is the empty element that takes up the room between the instruments and the controls.
pub fn clearing_in(cell: HTMLDivElement) -> Area {
  from = Spot { x: F64(cell.offset_left), y: F64(cell.offset_top) }
  Area { from, to: from + Spot { x: F64(cell.offset_width), y: F64(cell.offset_height) } }
}

// What lies over the map and hides it. A passing notice doesn't.
pub fn covers_of(canvas: HTMLCanvasElement) -> List<Area> {
  map = canvas.get_bounding_client_rect()
  document.query_selector_all(".instruments, #situation, .stage button").map(cover => {
    box = cover.get_bounding_client_rect()
    from = Spot { x: box.x - map.x, y: box.y - map.y }
    Area { from, to: from + Spot { x: box.width, y: box.height } }
  })
}

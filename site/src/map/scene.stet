// Paints one frame of the map, from the ground up.
import browser
import math { tau }
import ../rules/atlas { map_height, map_width }
import ../rules/flight { Flight }
import ./brush { Pen, gold, ink, paper, ring }
import ./camera { Camera, Spot, reach_of }

pub fn paint_scene(pen: Pen, camera: Camera, terrain: HTMLCanvasElement, flight: Flight) {
  pen.fill_style = paper
  pen.fill_rect(0, 0, camera.size.x, camera.size.y)
  spread(pen, camera, terrain)
  shade_reach(pen, camera, flight)
  ring(pen, camera.show(flight.glider().at), 5.0, ink, 2.0)
}

// Stretches a sheet over the whole country.
fn spread(pen: Pen, camera: Camera, sheet: HTMLCanvasElement) {
  corner = camera.pixel(Spot {})
  pen.draw_image(
    sheet,
    corner.x,
    corner.y,
    F64(map_width) * camera.scale,
    F64(map_height) * camera.scale,
  )
}

// What she can still reach lies in sunlight, and the rest in shadow.
fn shade_reach(pen: Pen, camera: Camera, flight: Flight) {
  reach = reach_of(flight.journey.sky, flight.glider())
  (middle, radius) = (camera.pixel(reach.middle), reach.radius * camera.scale)
  pen.begin_path()
  pen.arc(middle.x, middle.y, radius, 0, tau)
  pen.fill_style = "rgb(255 205 90 / 0.16)"
  pen.fill()
  pen.rect(0, 0, camera.size.x, camera.size.y)
  pen.fill_style = "rgb(44 58 96 / 0.36)"
  pen.fill(fill_rule: :evenodd)
  ring(pen, middle, radius, "rgb(255 226 150 / 0.35)", 7.0)
  ring(pen, middle, radius, gold, 1.75)
}

// The veil over the country that she hasn't seen, which thins out along her track.
import browser
import ../rules/atlas { map_height, map_width }
import ../rules/journey { sight_range }
import ../rules/sky { Glider }
import ./brush { Pen, new_sheet }
import ./camera { kilometers, spot_of }

// It's stretched over the map, which softens its edges.
const pixels_per_kilometer = 4

pub fn new_haze() -> Pen? {
  pen = try new_sheet(map_width * pixels_per_kilometer, map_height * pixels_per_kilometer)
  pen.scale(pixels_per_kilometer, pixels_per_kilometer)
  pen.fill_style = "rgb(243 234 214 / 0.45)"
  pen.fill_rect(0, 0, map_width, map_height)
  pen.global_composite_operation = :destination_out
  pen
}

pub fn clear_haze(haze: Pen, glider: Glider) {
  (at, range) = (spot_of(glider.at), kilometers(sight_range(glider.height)))
  fade = haze.create_radial_gradient(at.x, at.y, range - 2.5, at.x, at.y, range)
  fade.add_color_stop(0, "#000")
  fade.add_color_stop(0.3, "rgb(0 0 0 / 0.04)")
  fade.add_color_stop(1, "transparent")
  haze.fill_style = fade
  haze.fill_rect(at.x - range, at.y - range, 2.0 * range, 2.0 * range)
}

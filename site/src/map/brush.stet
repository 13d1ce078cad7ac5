// Small shapes that the rest of the drawing is made from.
import browser
import math { tau }
import ./camera { Spot }

pub type Pen = CanvasRenderingContext2D

pub const paper = "#f3ead6"
pub const ink = "#33302b"
pub const gold = "#e59a1c"

// A canvas that isn't on the page, to paint once and copy from.
pub fn new_sheet(width: Int, height: Int) -> Pen? {
  canvas = try document.create_element("canvas").as<HTMLCanvasElement>()
  canvas.width = width
  canvas.height = height
  canvas.get_context("2d")
}

pub fn disc(pen: Pen, middle: Spot, radius: F64, color: Str) {
  pen.fill_style = color
  pen.begin_path()
  pen.arc(middle.x, middle.y, radius, 0, tau)
  pen.fill()
}

pub fn ring(pen: Pen, middle: Spot, radius: F64, color: Str, width: F64) {
  pen.begin_path()
  pen.arc(middle.x, middle.y, radius, 0, tau)
  stroke(pen, color, width)
}

pub fn oval(pen: Pen, middle: Spot, across: F64, down: F64, color: Str) {
  pen.fill_style = color
  pen.begin_path()
  pen.ellipse(middle.x, middle.y, across, down, 0, 0, tau)
  pen.fill()
}

pub fn polygon(pen: Pen, corners: [Spot], color: Str) {
  join(pen, corners)
  pen.fill_style = color
  pen.fill()
}

pub fn line(pen: Pen, spots: [Spot], color: Str, width: F64) {
  join(pen, spots)
  stroke(pen, color, width)
}

pub fn dashed_line(pen: Pen, spots: [Spot], color: Str, width: F64, dashes: [F64]) {
  pen.set_line_dash(dashes)
  line(pen, spots, color, width)
  pen.set_line_dash(List<F64>())
}

pub fn stroke(pen: Pen, color: Str, width: F64) {
  pen.stroke_style = color
  pen.line_width = width
  pen.line_cap = :round
  pen.line_join = :round
  pen.stroke()
}

fn join(pen: Pen, spots: [Spot]) {
  pen.begin_path()
  for spot in spots { pen.line_to(spot.x, spot.y) }
}

// Draws with the origin at a spot, turned and scaled.
pub fn placed(pen: Pen, at: Spot, angle: F64, scale: F64, draw: fn()) {
  pen.save()
  pen.translate(at.x, at.y)
  pen.rotate(angle)
  pen.scale(scale, scale)
  draw()
  pen.restore()
}

pub fn xy(x: F64, y: F64) -> Spot { Spot { x, y } }

// A disc that fades to nothing at its edge. `color` is red, green and blue, as in "255 200 90".
pub fn glow(pen: Pen, middle: Spot, radius: F64, color: Str, strength: F64) {
  fade = pen.create_radial_gradient(middle.x, middle.y, 0, middle.x, middle.y, radius)
  fade.add_color_stop(0, "rgb({color} / {strength})")
  fade.add_color_stop(1, "rgb({color} / 0)")
  pen.fill_style = fade
  pen.fill_rect(middle.x - radius, middle.y - radius, 2.0 * radius, 2.0 * radius)
}

// Fills an outline that's written as an SVG path.
pub fn shape(pen: Pen, outline: Str, color: Str) {
  pen.fill_style = color
  pen.fill(Path2D(outline), :nonzero)
}

// Centered words, with a rim of paper that keeps them legible over woods and water.
pub fn label(pen: Pen, words: Str, at: Spot, style: Str, color: Str) {
  pen.font = font(style)
  pen.text_align = :center
  pen.text_baseline = :middle
  pen.line_join = :round
  pen.line_width = 3.5
  pen.stroke_style = "rgb(248 241 222 / 0.85)"
  pen.stroke_text(words, at.x, at.y)
  pen.fill_style = color
  pen.fill_text(words, at.x, at.y)
}

pub fn label_width(pen: Pen, words: Str, style: Str) -> F64 {
  pen.font = font(style)
  pen.measure_text(words).width
}

// Small words on a slip of paper, which nothing shows through.
pub fn tag(pen: Pen, words: Str, at: Spot, color: Str) {
  pen.font = font("12px")
  half = xy(pen.measure_text(words).width / 2.0 - 2.0, 0.0)
  line(pen, [at - half, at + half], paper, 14.0)
  label(pen, words, at, "12px", color)
}

fn font(style: Str) -> Text { "{style} 'Iowan Old Style', Palatino, Georgia, serif" }

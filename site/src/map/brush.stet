// Small shapes that the rest of the drawing is made from.
import browser
import math { tau }
import ./camera { Spot }

pub type Pen = CanvasRenderingContext2D

pub const paper = "#f3ead6"
pub const ink = "#33302b"
pub const gold = "#e59a1c"

// A canvas that isn't on the page, to paint once and copy from.
pub fn new_sheet(width: Int, height: Int) -> Pen? {
  canvas = try document.create_element("canvas").as<HTMLCanvasElement>()
  canvas.width = width
  canvas.height = height
  canvas.get_context("2d")
}

pub fn disc(pen: Pen, middle: Spot, radius: F64, color: Str) {
  pen.fill_style = color
  pen.begin_path()
  pen.arc(middle.x, middle.y, radius, 0, tau)
  pen.fill()
}

pub fn ring(pen: Pen, middle: Spot, radius: F64, color: Str, width: F64) {
  pen.begin_path()
  pen.arc(middle.x, middle.y, radius, 0, tau)
  stroke(pen, color, width)
}

pub fn oval(pen: Pen, middle: Spot, across: F64, down: F64, color: Str) {
  pen.fill_style = color
  pen.begin_path()
  pen.ellipse(middle.x, middle.y, across, down, 0, 0, tau)
  pen.fill()
}

pub fn polygon(pen: Pen, corners: [Spot], color: Str) {
  join(pen, corners)
  pen.fill_style = color
  pen.fill()
}

pub fn line(pen: Pen, spots: [Spot], color: Str, width: F64) {
  join(pen, spots)
  stroke(pen, color, width)
}

pub fn dashed_line(pen: Pen, spots: [Spot], color: Str, width: F64, dashes: [F64]) {
  pen.set_line_dash(dashes)
  line(pen, spots, color, width)
  pen.set_line_dash(List<F64>())
}

pub fn stroke(pen: Pen, color: Str, width: F64) {
  pen.stroke_style = color
  pen.line_width = width
  pen.line_cap = :round
  pen.line_join = :round
  pen.stroke()
}

fn join(pen: Pen, spots: [Spot]) {
  pen.begin_path()
  for spot in spots { pen.line_to(spot.x, spot.y) }
}

// Draws with the origin at a spot, turned and scaled.
pub fn placed(pen: Pen, at: Spot, angle: F64, scale: F64, draw: fn()) {
  pen.save()
  pen.translate(at.x, at.y)
  pen.rotate(angle)
  pen.scale(scale, scale)
  draw()
  pen.restore()
}

pub fn xy(x: F64, y: F64) -> Spot { Spot { x, y } }

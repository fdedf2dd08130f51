// Small drawing helpers. A pen measures in kilometers, except inside `at`.
import browser
import math { tau }
import ../rules/county
import ../rules/geometry { Point }

pub type Pen = CanvasRenderingContext2D

pub const ink = "#3a3028"
pub const paper = "#f3ead0"

// Symbols and lettering are drawn in dots, of which the map is 1,000 wide.
pub const kilometers_per_dot = 0.2

// Wipes a canvas, and returns a pen for which the county just fills it.
pub fn fresh_pen(canvas: HTMLCanvasElement) -> Pen? {
  pen = try canvas.get_context("2d")
  pen.reset()
  scale = F64(canvas.width) / county.width
  pen.scale(scale, scale)
  pen.line_cap = :round
  pen.line_join = :round
  pen
}

// Draws in dots, with `place` as the origin and `bearing` as up.
pub fn at(pen: Pen, place: Point, draw: fn(), bearing: F64 = 0.0, size: F64 = 1.0) {
  pen.save()
  pen.translate(place.x, place.y)
  pen.rotate(bearing.to_radians())
  pen.scale(kilometers_per_dot * size, kilometers_per_dot * size)
  draw()
  pen.restore()
}

pub fn circle(pen: Pen, center: Point, radius: F64) {
  pen.begin_path()
  pen.arc(center.x, center.y, radius, 0, tau)
}

pub fn polyline(pen: Pen, points: [Point]) {
  pen.begin_path()
  for point in points { pen.line_to(point.x, point.y) }
}

pub fn fill(pen: Pen, color: Str) {
  pen.fill_style = color
  pen.fill()
}

pub fn stroke(pen: Pen, color: Str, width: F64, dashes: [F64] = []) {
  pen.stroke_style = color
  pen.line_width = width
  pen.set_line_dash(dashes)
  pen.stroke()
  pen.set_line_dash(List<F64>())
}

// Fills and outlines a shape that's written as an SVG path.
pub fn shape(pen: Pen, path: Str, color: Str, outline: Str = ink, width: F64 = 1.1) {
  figure = Path2D(path)
  pen.fill_style = color
  pen.fill(figure)
  pen.stroke_style = outline
  pen.line_width = width
  pen.stroke(figure)
}

pub fn below(place: Point, kilometers: F64) -> Point { Point(place.x, place.y + kilometers) }

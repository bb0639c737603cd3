// A few shapes that the canvas has no single call for.
import browser
import math { tau }
import ../point { Point, at_angle, pitch, tangent }

pub type Pen = CanvasRenderingContext2D

// Adds a line to the current path.
pub fn add_line(pen: Pen, points: [Point]) {
  for i, point in points {
    if i == 0 { pen.move_to(point.x, point.y) } else { pen.line_to(point.x, point.y) }
  }
}

pub fn stroke_path(pen: Pen, color: Str, width: F64) {
  pen.stroke_style = color
  pen.line_width = width
  pen.stroke()
}

pub fn line(pen: Pen, points: [Point], color: Str, width: F64) {
  pen.begin_path()
  add_line(pen, points)
  stroke_path(pen, color, width)
}

pub fn shape(pen: Pen, points: [Point], color: Str) {
  pen.begin_path()
  add_line(pen, points)
  pen.close_path()
  pen.fill_style = color
  pen.fill()
}

pub fn oval(pen: Pen, center: Point, length: F64, width: F64, color: Str, angle: F64 = 0.0) {
  pen.begin_path()
  pen.ellipse(center.x, center.y, length, width, angle, 0, tau)
  pen.fill_style = color
  pen.fill()
}

pub fn dot(pen: Pen, center: Point, radius: F64, color: Str) {
  oval(pen, center, radius, radius, color)
}

pub fn label(pen: Pen, text: Str, center: Point, size: Int, color: Str) {
  pen.font = "700 {size}px system-ui, sans-serif"
  pen.text_align = :center
  pen.text_baseline = :middle
  pen.fill_style = color
  pen.fill_text(text, center.x, center.y + 1.0)
}

// The outline of a line whose width changes from one end to the other.
pub fn tapered(points: [Point], first_width: F64, last_width: F64) -> List<Point> {
  offsets = List.filled_by(points.size, i => {
    width = first_width + (last_width - first_width) * F64(i) / F64(points.size - 1)
    tangent(points, i).across() * (width / 2.0)
  })

  left = List.filled_by(points.size, i => points[i] - offsets[i])
  left + List.filled_by(points.size, i => points[i] + offsets[i]).reversed()
}

// The corners of a cell. With a scale of one, it meets its neighbors.
pub fn hexagon(center: Point, scale: F64) -> List<Point> {
  List.filled_by(
    6,
    i => center + at_angle((F64(i) + 0.5) * tau / 6.0) * (scale * pitch / 3.0.sqrt()),
  )
}

// Draws with the origin moved to a place, and turned.
pub fn placed(pen: Pen, origin: Point, angle: F64, draw: fn()) {
  pen.save()
  pen.translate(origin.x, origin.y)
  pen.rotate(angle)
  draw()
  pen.restore()
}

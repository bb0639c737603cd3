// Draws one ant, from above.
import browser
import math { pi }
import ../point { Point }
import ./pen { Pen, add_line, dot, oval, placed, stroke_path }

pub data Caste { body: Str, gaster: Str, gaster_size: F64 }

pub const worker = Caste { body: "#f58f2e", gaster: "#e87722", gaster_size: 1.0 }
pub const queen = Caste { body: "#b9a03a", gaster: "#86b44c", gaster_size: 1.55 }

const outline = "#431c07"

// Each leg's hip, knee and foot, on the ant's right. The ant faces along x.
const legs = [
  [Point { x: 3.0, y: 1.0 }, Point { x: 7.0, y: 6.5 }, Point { x: 13.0, y: 9.0 }],
  [Point { x: 1.0, y: 1.0 }, Point { x: 1.0, y: 7.5 }, Point { x: -1.0, y: 12.5 }],
  [Point { x: -1.0, y: 1.0 }, Point { x: -6.0, y: 7.0 }, Point { x: -13.5, y: 10.5 }],
]

const feeler = [Point { x: 11.5, y: 1.2 }, Point { x: 14.0, y: 5.5 }, Point { x: 19.5, y: 4.0 }]

// `stride` is how far the legs are through their walk, in radians.
pub fn draw(pen: Pen, caste: Caste, place: Point, angle: F64, stride: F64, size: F64 = 1.0) {
  placed(pen, place, angle, () => {
    pen.scale(size, size)
    draw_limbs(pen, caste, stride)
    gaster = Point { x: -3.5 - 5.8 * caste.gaster_size }
    draw_part(pen, gaster, 6.0 * caste.gaster_size, 4.4 * caste.gaster_size, caste.gaster)
    draw_part(pen, Point { x: 1.2 }, 5.0, 2.2 * caste.gaster_size, caste.body)
    draw_part(pen, Point { x: 9.2 }, 3.9, 3.3, caste.body)
    for y in [-2.2, 2.2] { dot(pen, Point { x: 10.2, y }, 1.0, "#1c0b02") }
  })
}

// An ant walks on two sets of three legs, which swing in turn.
fn draw_limbs(pen: Pen, caste: Caste, stride: F64) {
  pen.begin_path()
  for side in [-1.0, 1.0] {
    for i, leg in legs {
      swing = 0.3 * side * (stride + F64(i) * pi).sin()
      add_line(pen, leg.map(joint => Point { x: joint.x + swing * joint.y, y: joint.y * side }))
    }

    add_line(pen, feeler.map(joint => Point { x: joint.x, y: joint.y * side }))
  }

  stroke_path(pen, outline, 1.9)
  stroke_path(pen, caste.body, 0.9)
}

fn draw_part(pen: Pen, center: Point, length: F64, width: F64, color: Str) {
  oval(pen, center, length, width, color)
  stroke_path(pen, outline, 0.8)
  oval(
    pen,
    center + Point { y: -width * 0.35 },
    length * 0.55,
    width * 0.25,
    "rgb(255 245 200 / 0.5)",
  )
}

pub fn draw_larva(pen: Pen, place: Point, angle: F64) {
  oval(pen, place, 7.0, 3.8, "#fffaf0", angle: angle)
  stroke_path(pen, "#b99c6b", 0.8)
}

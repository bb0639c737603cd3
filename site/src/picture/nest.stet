// Draws an enclosed chamber, and the queen who moves into one that's large enough.
import browser
import math { tau }
import ../chamber { Chamber }
import ../point { Point, at_angle, center_of, pitch }
import ./ant
import ./pen { Pen, add_line, dot, hexagon, stroke_path }

// The floor goes under the leaves, so it's drawn a little wider than its cells.
pub fn draw_floor(pen: Pen, chamber: Chamber, color: Str) {
  pen.begin_path()
  for cell in chamber.cells { add_line(pen, hexagon(center_of(cell), 1.55)) }
  pen.fill_style = color
  pen.fill()
}

// `age` is the seconds since the last seam was stitched.
pub fn draw_lining(pen: Pen, chamber: Chamber, age: F64) {
  draw_floor(pen, chamber, "rgb(247 208 134 / {appearance(age, 0.2)})")
  pen.begin_path()
  for cell in chamber.cells {
    for i in 0..6 {
      turn = F64(i) * 1.13 + F64(cell.q * 7 + cell.r * 3)
      add_line(
        pen,
        [turn, turn + 2.4].map(angle => center_of(cell) + at_angle(angle) * (pitch * 0.76)),
      )
    }
  }

  stroke_path(pen, "rgb(255 252 235 / {0.7 * appearance(age, 0.4)})", 1.0)
}

pub fn draw_household(pen: Pen, chamber: Chamber, age: F64, seconds: F64) {
  (throne, angle) = throne_of(chamber)
  for i, cell in chamber.cells {
    center = center_of(cell)
    if center.distance(throne) < pitch * 0.9 or appearance(age, 0.8 + 0.05 * F64(i)) < 1.0 {
      continue
    }

    for egg in 0..3 {
      turn = F64(i) + F64(egg) * tau / 3.0
      ant.draw_larva(pen, center + at_angle(turn) * 6.5, turn + 1.2)
    }
  }

  size = (1.35 + 0.06 * F64(chamber.cells.size)) * appearance(age, 0.6)
  ant.draw(
    pen,
    ant.queen,
    throne + at_angle(angle) * (4.0 * size),
    angle,
    seconds * 2.0,
    size: size,
  )
  draw_sparks(pen, throne, age)
}

// The queen lies across two neighboring cells, as near the middle as she can.
fn throne_of(chamber: Chamber) -> (Point, F64) {
  var middle = Point {}
  for cell in chamber.cells { middle += center_of(cell) / F64(chamber.cells.size) }
  nearest = chamber.cells.sorted_by(cell => center_of(cell).distance(middle))
  neighbor = nearest.first_where(cell => cell.touches(nearest[0])) else nearest[0]
  (head, tail) = (center_of(nearest[0]), center_of(neighbor))
  (head.toward(tail, 0.5), (head - tail).angle())
}

fn draw_sparks(pen: Pen, center: Point, age: F64) {
  spread = (age - 0.6) / 1.8
  if not 0.0 < spread < 1.0 { return }
  for i in 0..40 {
    distance = pitch * (1.5 + 0.5 * F64(i % 7)) * spread.sqrt()
    dot(pen, center + at_angle(F64(i) * 2.4) * distance, 3.0, "rgb(255 226 140 / {1.0 - spread})")
  }
}

// Eases from 0 to 1 over the half second that follows a delay.
fn appearance(age: F64, delay: F64) -> F64 {
  1.0 - (1.0 - ((age - delay) * 2.0).clamp(0.0, 1.0)).powi(3)
}

// Where to label a chamber.
pub fn heart_of(chamber: Chamber) -> Point { throne_of(chamber).0 }

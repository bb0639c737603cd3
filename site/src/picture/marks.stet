// The marks that explain the rules: badges, places to stitch, and where a chain would lead.
import browser
import math { tau }
import ../branch { Branch, side_stiffness }
import ../point { Point, pitch }
import ../words
import ./blade { Blade }
import ./pen { Pen, add_line, dot, label, line, placed, stroke_path }

pub const amber = "#ffc266"
pub const coral = "#ff8468"

const night = "#0b1f19"

// A leaf's letter and its side's stiffness, over a dot for each notch that its stem has left.
pub fn draw_badge(pen: Pen, branch: Branch, number: Size, gives_way: Bool) {
  require number < branch.leaves.size

  // The number is how a player tells who will give way, so it's the one that a haul goes by.
  claim label.calls.size == 2
  claim label(text: words.letter(number)) called
  claim label(text: "{side_stiffness(branch, number)}") called

  leaf = branch.leaves[number]
  pen.begin_path()
  pen.round_rect(-17, -14, 34, 28, 9)
  pen.fill_style = if gives_way { amber } else { "{night}e0" }
  pen.fill()

  (ink, faint) = if gives_way { (night, "#6b4a16") } else { ("#ffffff", "#a9c9b5") }
  stiffness = branch.stiffness(number)
  label(pen, words.letter(number), Point { x: -9.0, y: -3.5 }, 11, faint)
  label(pen, "{stiffness}", Point { x: 5.5, y: -4.0 }, if stiffness < 10 { 17 } else { 14 }, ink)
  for notch in 0..leaf.age.reach {
    place = Point { x: 7.0 * (F64(notch) - F64(leaf.age.reach - 1) / 2.0), y: 8.0 }
    is_left = notch < leaf.age.reach - leaf.bend.notches()
    dot(pen, place, 2.2, if is_left { ink } else { "{ink}38" })
  }
}

// A button on two edges that touch. The one that the Stitch button is for stands out.
pub fn draw_stitch_spot(pen: Pen, center: Point, is_next: Bool, seconds: F64) {
  if is_next {
    pulse = (seconds * 0.9).floor_mod(1.0)
    dot(pen, center, 12.0 + 12.0 * pulse, "rgb(255 255 255 / {0.45 * (1.0 - pulse)})")
  }

  dot(pen, center, 12.5, night)
  dot(pen, center, 11.0, if is_next { "#fffdf4" } else { "#b4c6ba" })
  zigzag = List.filled_by(
    5,
    i => center + Point { x: 3.0 * F64(i) - 6.0, y: if i % 2 == 0 { 3.5 } else { -3.5 } },
  )
  line(pen, zigzag, night, 1.7)
}

// The outline of a leaf in a place where it isn't yet.
pub fn draw_ghost(pen: Pen, blade: Blade, shift: Point) {
  placed(pen, shift, 0.0, () => {
    pen.begin_path()
    add_line(pen, blade.outline())
    pen.fill_style = "rgb(235 255 220 / 0.06)"
    pen.fill()
    pen.set_line_dash([5.0, 6.0])
    stroke_path(pen, "rgb(235 255 220 / 0.5)", 1.4)
  })
}

// A row of dots from one leaf's edge to another's, given the centers of their cells.
pub fn draw_lane(pen: Pen, from: Point, to: Point, color: Str, width: F64) {
  inset = (to - from).unit() * (pitch * 0.5)
  draw_dotted(pen, from + inset, to - inset, color, width)
}

pub fn draw_dotted(pen: Pen, from: Point, to: Point, color: Str, width: F64) {
  pen.set_line_dash([0.1, 10.0])
  line(pen, [from, to], color, width)
  pen.set_line_dash(List<F64>())
}

pub fn draw_ring(pen: Pen, center: Point, radius: F64, color: Str) {
  pen.begin_path()
  pen.arc(center.x, center.y, radius, 0, tau)
  stroke_path(pen, color, 2.5)
}

// A few words on a dark ground.
pub fn draw_tag(pen: Pen, center: Point, text: Str, color: Str) {
  claim label.calls.size == 1 and label(text: text, color: color) called

  half = Point { x: 3.2 * F64(text.size) }
  line(pen, [center - half, center + half], "{night}e6", 20.0)
  label(pen, text, center, 12, color)
}

// An arrow from one leaf to another, along which a ring shows the drag to make.
pub fn draw_gesture(pen: Pen, from: Point, to: Point, seconds: F64) {
  way = (to - from).unit()
  tip = to - way * (pitch * 0.4)
  barbs = [-9.0, 9.0].map(side => tip - way * 11.0 + way.across() * side)
  draw_lane(pen, from, to, "#ffffff", 5.0)
  line(pen, [barbs[0], tip, barbs[1]], "#ffffff", 4.0)

  phase = (seconds / 2.0).floor_mod(1.0)
  travel = (phase * 1.5 - 0.2).clamp(0.0, 1.0)
  place = from.toward(to, travel * travel * (3.0 - 2.0 * travel))
  dot(pen, place, 13.0, "rgb(255 255 255 / 0.3)")
  draw_ring(pen, place, 13.0, "#ffffff")
}

// Draws a leaf.
import browser
import ../leaf { Age }
import ../point { Point }
import ./blade { Blade }
import ./pen { Pen, line, shape, stroke_path, tapered }

pub data Colors { light: Str, dark: Str, vein: Str, rim: Str }

pub table colors_of(age: Age) -> Colors {
  :young => Colors { light: "#cde566", dark: "#a5c943", vein: "#eef9b4", rim: "#6f9427" }
  :grown => Colors { light: "#4cb35c", dark: "#2f914b", vein: "#a9e39c", rim: "#1b6336" }
  :old   => Colors { light: "#b9763c", dark: "#96552b", vein: "#e6bb7c", rim: "#5f3418" }
}

pub fn draw_blade(pen: Pen, blade: Blade, colors: Colors) {
  outline = blade.outline()
  shape(pen, outline.map(point => point + Point { x: 3.0, y: 6.0 }), "rgb(0 14 8 / 0.35)")
  shape(pen, outline, colors.light)
  stroke_path(pen, colors.rim, 3.0)
  shape(pen, outline, colors.light)
  shape(pen, blade.midrib + blade.right.reversed(), colors.dark)
  draw_veins(pen, blade, colors.vein)
  shape(pen, tapered(blade.midrib, 4.5, 0.4), colors.vein)
}

fn draw_veins(pen: Pen, blade: Blade, color: Str) {
  pen.begin_path()
  for i in 1..blade.midrib.size - 6 by 3 {
    add_vein(pen, blade, blade.left, i)
    add_vein(pen, blade, blade.right, i + 1)
  }

  stroke_path(pen, "{color}80", 1.1)
}

fn add_vein(pen: Pen, blade: Blade, edge: [Point], at: Size) {
  start = blade.midrib[at]
  bow = blade.midrib[at + 1].toward(edge[at + 1], 0.6)
  end = blade.midrib[at + 4].toward(edge[at + 4], 0.9)
  pen.move_to(start.x, start.y)
  pen.quadratic_curve_to(bow.x, bow.y, end.x, end.y)
}

// A narrow tip doesn't fill its cell. So where two leaves touch, each curls a fold under the other,
// and a wall that's closed also looks closed.
pub fn draw_fold(pen: Pen, from: Point, to: Point, colors: Colors) {
  line(pen, [from, from.toward(to, 0.33)], colors.rim, 34.0)
  line(pen, [from, from.toward(to, 0.33)], colors.dark, 30.0)
}

// All that stays still during a level: the canopy behind it, its bough, and its grid.
import browser
import math { tau }
import random
import ../camera { Frame, frame_of }
import ../hex { Cell }
import ../level { Level }
import ../point { Point, at_angle, center_of, pitch, tangent }
import ./blade { Blade }
import ./bough { Bough }
import ./foliage { Colors, draw_blade }
import ./pen { Pen, add_line, dot, hexagon, placed, shape, stroke_path }
import ./stem { Stem }

// `blades` and `stems` have an item for each of the level's leaves.
pub data Scenery { frame: Frame, bough: Bough, blades: List<Blade>, stems: List<Stem> }

const shaded = Colors { light: "#1d4a32", dark: "#173e2b", vein: "#2c6343", rim: "#112f21" }

pub fn Scenery.new(level: Level) -> Scenery {
  frame = frame_of(level)
  bough = Bough(frame)
  blades = level.leaves.map(leaf => Blade(leaf.spine))
  Scenery { frame, stems: stem.grow(bough, blades), bough, blades }
}

// `zoom` is pixels to a unit of the picture.
pub fn Scenery.draw(self, pen: Pen, seed: Int, zoom: F64) {
  var rng = random.new(seed)
  spare = Blade([Cell { q: 1 }, Cell { q: 2 }, Cell { q: 3 }])
  @draw_light(pen)
  @draw_canopy(pen, spare, edit rng)
  @draw_outer_leaves(pen, spare, edit rng)
  @draw_grid(pen, zoom)
  @bough.draw(pen)
}

fn Scenery.draw_light(self, pen: Pen) {
  Point { x, y } = @frame.middle
  light = pen.create_radial_gradient(x, y - pitch, pitch, x, y, pitch * 10.0)
  light.add_color_stop(0, "#1a4540")
  light.add_color_stop(0.5, "#11322c")
  light.add_color_stop(1, "#091c17")
  pen.fill_style = light
  pen.fill_rect(x - 4000.0, y - 4000.0, 8000, 8000)
}

// Far leaves, and sunlight that falls between them.
fn Scenery.draw_canopy(self, pen: Pen, blade: Blade, edit rng: random.Rng) {
  outline = blade.outline()
  for _ in 0..110 {
    place = @frame.middle + at_angle(rng.float() * tau) * (pitch * (6.0 + 9.0 * rng.float()))
    color = "hsl({135.0 + 30.0 * rng.float()} 45% {9.0 + 12.0 * rng.float()}% / 0.45)"
    placed(pen, place, rng.float() * tau, () => shape(pen, outline, color))
  }

  for _ in 0..70 {
    place = @frame.middle + at_angle(rng.float() * tau) * (pitch * (4.5 + 7.0 * rng.float()))
    dot(pen, place, 5.0 + 20.0 * rng.float(), "rgb(226 240 150 / {0.02 + 0.05 * rng.float()})")
  }
}

// The bough's other leaves point away from the level, and are in shade.
fn Scenery.draw_outer_leaves(self, pen: Pen, blade: Blade, edit rng: random.Rng) {
  for limb in @bough.limbs {
    for i in 4..limb.size by 4 {
      outward = (limb[i] - @frame.middle).unit() + tangent(limb, i) * (0.2 + 1.2 * rng.float())
      size = 0.6 + 0.35 * rng.float()
      placed(pen, limb[i], outward.angle(), () => {
        pen.scale(size, size * 0.85)
        pen.translate(-pitch * 0.4, 0)
        draw_blade(pen, blade, shaded)
      })
    }
  }
}

// The grid fades out only at the bough, and its lines don't shrink with the picture.
fn Scenery.draw_grid(self, pen: Pen, zoom: F64) {
  for q in -12..=12 {
    for r in -8..=8 {
      center = center_of(Cell { q, r })
      strength = grid_strength(@frame, center)
      if strength <= 0.0 { continue }
      pen.begin_path()
      add_line(pen, hexagon(center, 1.0))
      pen.close_path()
      stroke_path(pen, "rgb(190 240 210 / {0.17 * strength})", 1.5 / zoom)
    }
  }
}

fn grid_strength(frame: Frame, place: Point) -> F64 {
  reach = frame.half + Point { x: pitch * 1.9, y: pitch * 1.9 }
  offset = place - frame.middle
  min((0.96 - (offset.x / reach.x).hypot(offset.y / reach.y)) / 0.08, 1.0)
}

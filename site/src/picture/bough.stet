// The forked bough that curves round a level, and that its stems grow from.
import math { pi, tau }
import ../camera { Frame }
import ../point { Point, at_angle, curve, pitch }
import ./pen { Pen, line, shape, tapered }

// The bough forks at the lower left. One limb goes round each way, and they stop short of meeting.
const fork_angle = pi * 0.78
const limb_sweep = pi * 0.93

pub data Bough { trunk: List<Point>, limbs: List<List<Point>> }

pub fn Bough.new(frame: Frame) -> Bough {
  limbs = [1.0, -1.0].map(turn => List.filled_by(41, i => limb_point(frame, turn, F64(i) / 40.0)))
  fork = limbs[0][0]
  away = at_angle(fork_angle) * pitch
  trunk =
    curve(fork + away * 22.0, fork + away * 9.0 + away.across() * 2.0, fork + away * 2.0, fork)
  Bough { trunk, limbs }
}

fn limb_point(frame: Frame, turn: F64, along: F64) -> Point {
  way = at_angle(fork_angle + turn * limb_sweep * along)

  // The limbs lean out toward the fork, and wander a little.
  flare = 1.5 * (-along * 9.0).exp() + 0.14 * along.sqrt() * (along * 2.6 * tau + turn).sin()
  clearance = pitch * (1.75 + flare)
  frame.middle
    + Point { x: way.x * (frame.half.x + clearance), y: way.y * (frame.half.y + clearance) }
}

// The points that a stem can grow from, with the nearest to this place first.
pub fn Bough.roots_near(self, place: Point) -> List<Point> {
  @limbs.flat_map(limb => limb[..limb.size - 3]).sorted_by(point => point.distance(place))
}

pub fn Bough.draw(self, pen: Pen) {
  for (color, scale, shift) in [
    ("#3a2b20", 1.0, 0.0), ("#5a4330", 0.72, -1.5), ("#6f553b", 0.25, -3.5),
  ] {
    lit = Point { x: shift, y: shift }
    shape(pen, tapered(@trunk.map(point => point + lit), 80.0 * scale, 40.0 * scale), color)
    line(pen, [@limbs[0][0] + lit, @limbs[0][0] + lit * 1.01], color, 40.0 * scale)
    for limb in @limbs {
      shape(pen, tapered(limb.map(point => point + lit * 0.6), 33.0 * scale, 5.0 * scale), color)
    }
  }
}

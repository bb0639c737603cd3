// The shape of a leaf: a smooth midrib through its cells, and an edge on either side of that.
import math { pi }
import ../hex { Cell }
import ../point { Point, center_of, pitch, tangent }

// The three lines have the same number of points, which run from the stem to the tip.
pub data Blade { midrib: List<Point>, left: List<Point>, right: List<Point> }

const point_count = 33

pub fn Blade.new(spine: [Cell]) -> Blade {
  centers = spine.map(center_of)
  last = centers.size - 1
  base = centers[0] - tangent(centers, 0) * (pitch * 0.56)
  tip = centers[last] + tangent(centers, last) * (pitch * 0.74)
  midrib = relaxed(evenly_spaced([base] + centers + [tip]))
  Blade { midrib, left: edge(midrib, -1.0), right: edge(midrib, 1.0) }
}

pub fn Blade.outline(self) -> List<Point> { @left + @right.reversed() }
pub fn Blade.middle(self) -> Point { @midrib[point_count * 15 / 32] }

// The outline, as an SVG polygon takes it.
pub fn Blade.svg_points(self) -> Text {
  @outline().map(point => "{point.x.to_fixed(0)},{point.y.to_fixed(0)}").join(" ")
}

// Rounds off a line's corners, by drawing each point toward its neighbors again and again.
fn relaxed(take line: List<Point>) -> List<Point> {
  for _ in 0..7 {
    for i in 1..line.size - 1 { line[i] = line[i - 1].toward(line[i + 1], 0.5) }
  }

  line
}

fn evenly_spaced(line: [Point]) -> List<Point> {
  var lengths: List<F64> = [0.0]
  for i in 1..line.size { lengths.push(lengths[i - 1] + line[i - 1].distance(line[i])) }
  List.filled_by(point_count, i => {
    length = lengths[line.size - 1] * F64(i) / F64(point_count - 1)
    end = lengths.partition_point(passed => passed < length).clamp(1, line.size - 1)
    line[end - 1].toward(line[end], (length - lengths[end - 1]) / (lengths[end] - lengths[end - 1]))
  })
}

fn edge(midrib: [Point], side: F64) -> List<Point> {
  List.filled_by(midrib.size, i => {
    midrib[i] + tangent(midrib, i).across() * (side * half_width(F64(i) / F64(midrib.size - 1)))
  })
}

// A leaf is broad enough to fill its cells, and narrows to a drip tip.
fn half_width(along: F64) -> F64 {
  body = max((pi * along.pow(0.92)).sin(), 0.0).pow(0.58)
  tip = min((1.0 - along) / 0.17, 1.0)
  pitch * 0.56 * body * (pi / 2.0 * tip).sin()
}

// The twig that runs from the bough to a leaf.
import ../point { Point, curve, pitch, tangent }
import ./blade { Blade }
import ./bough { Bough }
import ./pen { Pen, dot, line, shape, tapered }

// `base` is where it meets the leaf as that grew, and `lead` is how it swings in to get there.
pub data Stem { root: Point, base: Point, lead: Point }

// With a `sweep` of one, it leaves the bough behind the leaf, and curves into the midrib. With
// zero, it runs straight from the nearest wood.
fn Stem.new(bough: Bough, blade: Blade, sweep: F64) -> Stem {
  (base, way) = (blade.midrib[0], tangent(blade.midrib, 0) * sweep)
  root = bough.roots_near(base - way * (pitch * 1.6))[0]
  Stem { root, base, lead: way * min(pitch * 0.9, root.distance(base) * 0.4) }
}

// A stem for each blade. Those that crowd each other are straightened until they're clear, since
// two that each take the shortest way to the bough can't cross.
pub fn grow(bough: Bough, blades: [Blade]) -> List<Stem> {
  var stems = blades.map(blade => Stem(bough, blade, 1.0))
  for sweep in [0.8, 0.6, 0.4, 0.2, 0.0] {
    paths = stems.map(stem => stem.path())
    for i, path in paths {
      others = paths[..i] + paths[i + 1..]
      if others.any(other => are_close(path, other)) { stems[i] = Stem(bough, blades[i], sweep) }
    }
  }

  // They can still want the same piece of wood, and then one of them moves along it.
  for i in 0..stems.size {
    others = (stems[..i] + stems[i + 1..]).map(stem => stem.path())
    if is_clear(stems[i], others) { continue }
    moved = bough.roots_near(stems[i].base).map(root => Stem { ..stems[i], root })
    if moved.first_where(stem => is_clear(stem, others)) is some(stem) { stems[i] = stem }
  }

  stems
}

fn is_clear(stem: Stem, others: [List<Point>]) -> Bool {
  path = stem.path()
  not others.any(other => are_close(path, other))
}

fn are_close(first: [Point], second: [Point]) -> Bool {
  first.any(a => second.any(b => a.distance(b) < pitch * 0.3))
}

// Its middle line, when the leaf is `shift` from where it grew.
pub fn Stem.path(self, shift: Point = Point {}) -> List<Point> {
  end = @base + shift
  curve(@root, @root.toward(@base - @lead, 0.55), end - @lead, end, steps: 20)
}

// Its green end reddens as it nears its limit.
pub fn Stem.draw(self, pen: Pen, shift: Point, strain: F64) {
  path = @path(shift: shift)
  dot(pen, @root, 5.0, "#5a4330")
  shape(pen, tapered(path, 10.0, 4.0), "#5a4330")
  line(pen, path[13..], "hsl({85.0 - 75.0 * strain} {42.0 + 25.0 * strain}% 48%)", 5.5)
}

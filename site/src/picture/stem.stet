// The twig that runs from the bough to a leaf.
import ../point { Point, curve, pitch, tangent }
import ./blade { Blade }
import ./bough { Bough }
import ./pen { Pen, dot, line, shape, tapered }

// `base` is where it meets the leaf as that grew, and `lead` is how it swings in to get there.
pub data Stem { root: Point, base: Point, lead: Point }

// With a `sweep` of one, it leaves the bough behind the leaf, and curves into the midrib. With
// zero, it runs straight from the nearest wood.
fn Stem.new(bough: Bough, blade: Blade, sweep: F64) -> Stem {
  (base, way) = (blade.midrib[0], tangent(blade.midrib, 0) * sweep)
  root = bough.roots_near(base - way * (pitch * 1.6))[0]
  Stem { root, base, lead: way * min(pitch * 0.9, root.distance(base) * 0.4) }
}

// A stem for each blade, and no two cross.
pub fn grow(bough: Bough, blades: [Blade]) -> List<Stem> {
  var stems = blades.map(blade => Stem(bough, blade, 1.0))
  are_all_clear = straighten(edit stems, bough, blades)
  if not are_all_clear {
    // A stem that's hemmed in lets its neighbors move first, before it goes across the picture.
    move_roots(edit stems, bough, may_go_far: false)
    move_roots(edit stems, bough, may_go_far: true)
  }

  stems
}

// How many rounds take a stem from its full sweep to none.
const rounds_to_straight = 5

// Straightens the stems that crowd each other, a little in each round, since two that each take the
// shortest way to the bough can't cross. Returns whether a round found them all clear.
fn straighten(edit stems: List<Stem>, bough: Bough, blades: [Blade]) -> Bool {
  // One that's made straight may come to crowd another, so each gets a round in which to follow.
  for round in 1..rounds_to_straight + blades.size {
    crowded = crowded_among(stems)
    if crowded.is_empty() { return true }
    sweep = F64(max(rounds_to_straight - round, 0)) / F64(rounds_to_straight)
    for i in crowded { stems[i] = Stem(bough, blades[i], sweep) }
  }

  false
}

// A root this far from its leaf is about half of the picture away.
const far = pitch * 7.0

// Straight stems can still want the same piece of wood. This moves each crowded one along the
// bough, to the nearest root from which it's clear, if there is one.
fn move_roots(edit stems: List<Stem>, bough: Bough, may_go_far: Bool) {
  for i in crowded_among(stems) {
    others = (stems[..i] + stems[i + 1..]).map(stem => stem.dots())
    if is_clear(stems[i], others) { continue }
    moved = bough.roots_near(stems[i].base)
      .filter(root => may_go_far or root.distance(stems[i].base) < far)
      .map(root => Stem { ..stems[i], root })
    if moved.first_where(stem => is_clear(stem, others)) is some(stem) { stems[i] = stem }
  }
}

fn crowded_among(stems: [Stem]) -> List<Int> {
  dots = stems.map(stem => stem.dots())
  List.filled_by(stems.size, i => i).filter(i => not is_clear(stems[i], dots[..i] + dots[i + 1..]))
}

const clearance = pitch * 0.3

fn is_clear(stem: Stem, others: [List<Point>]) -> Bool {
  dots = stem.dots()
  not others.any(other => dots.any(a => other.any(b => a.distance(b) < clearance)))
}

// Points along its middle line, less than `clearance` apart however long it is. So another stem
// can't pass between them and seem clear.
fn Stem.dots(self) -> List<Point> {
  path = @path()
  var dots: List<Point> = [path[0]]
  for i in 1..path.size {
    steps = 1 + (path[i - 1].distance(path[i]) / clearance).floor().to_int_clamped(0)
    for step in 1..=steps {
      dots.push(path[i - 1].toward(path[i], F64(step) / F64(steps)))
    }
  }

  dots
}

// Its middle line, when the leaf is `shift` from where it grew.
pub fn Stem.path(self, shift: Point = Point {}) -> List<Point> {
  end = @base + shift
  curve(@root, @root.toward(@base - @lead, 0.55), end - @lead, end, steps: 20)
}

// Its green end reddens as it nears its limit.
pub fn Stem.draw(self, pen: Pen, shift: Point, strain: F64) {
  path = @path(shift: shift)
  dot(pen, @root, 5.0, "#5a4330")
  shape(pen, tapered(path, 10.0, 4.0), "#5a4330")
  line(pen, path[13..], "hsl({85.0 - 75.0 * strain} {42.0 + 25.0 * strain}% 48%)", 5.5)
}

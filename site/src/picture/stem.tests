import random
import ../camera { Frame }
import ../hex { Cell, Direction }
import ../level { Level }
import ../levels
import ../samples { first_hundred }
import ../wild
import ../wild_name { Scale, WildName }
import ./scenery { Scenery }

fn is_left_of(point: Point, from: Point, to: Point) -> Bool {
  (to.x - from.x) * (point.y - from.y) < (to.y - from.y) * (point.x - from.x)
}

fn cross(first: [Point], second: [Point]) -> Bool {
  for i in 1..first.size {
    for j in 1..second.size {
      (a, b, c, d) = (first[i - 1], first[i], second[j - 1], second[j])
      if is_left_of(a, c, d) != is_left_of(b, c, d) and is_left_of(c, a, b) != is_left_of(d, a, b) {
        return true
      }
    }
  }

  false
}

test "the stems don't make an X on Three Walls or The Royal Chamber" {
  (number, a, b) = each((1, 0, 2), (14, 2, 3))
  stems = Scenery(levels.all[number]).stems
  expect not cross(stems[a].path(), stems[b].path())
}

// A stem is at most ten wide, so two that are nearer than that may look as if they cross.
fn touch(first: [Point], second: [Point]) -> Bool {
  for i in 1..second.size {
    if first.any(point => point.distance_to_line(second[i - 1], second[i]) < 10.0) { return true }
  }

  cross(first, second)
}

test "at each level's start, each stem runs from the bough to its leaf, and touches no other" {
  expect tangled_among(levels.all) == Set<Text>()
}

test "no two stems touch on a size's first hundred wild branches" {
  set_time_limit(300s)
  expect tangled_among(first_hundred(Scale.all[each(0..3)])) == Set<Text>()
}

test "no two stems touch on a wild branch of any name" (name: WildName) {
  set_time_limit(300s)
  expect tangled_among([wild.grow(name)]) == Set<Text>()
}

// On each, B's nearest wood is also C's, and it has none of its own on either side.
test "a stem that's hemmed in at the end of the bough touches no other" {
  level = wild.grow(WildName { scale: :large, number: each(2866, 11_438, 23_210) })
  expect tangled_among([level]) == Set<Text>()
}

test "no stem runs across half of the picture on Large 2866 or Large 11438" {
  scenery = Scenery(wild.grow(WildName { scale: :large, number: each(2866, 11_438) }))
  expect scenery.stems.all(stem => stem.root.distance(stem.base) < scenery.frame.half.x)
}

fn tangled_among(group: [Level]) -> Set<Text> {
  var tangled = Set<Text>()
  for level in group {
    Scenery { bough, blades, stems, .. } = Scenery(level)
    expect stems.size == level.leaves.size
    for i, stem in stems {
      path = stem.path()
      expect bough.limbs.any(limb => limb.has(path[0]))
      expect path[path.size - 1].distance(blades[i].midrib[0]) < 0.001
      if stems[..i].any(other => touch(path, other.path())) { tangled.add(level.name) }
    }
  }

  tangled
}

// Up to eight short leaves round one place, which point any way. No branch is so crowded.
fn thicket(edit rng: random.Rng) -> List<Blade> {
  middle = Cell { q: rng.between(-3, 3), r: rng.between(-2, 2) }
  var spines = List<List<Cell>>()
  for _ in 0..8 {
    base = middle.plus(Cell { q: rng.between(-2, 2), r: rng.between(-2, 2) })
    spine: List<Cell> = [base, base.step(Direction.all[rng.below(6)])]
    if not spines.any(other => other.any(cell => spine.has(cell))) { spines.push(spine) }
  }

  spines.map(spine => Blade(spine))
}

test "however leaves are crowded, no two of their stems cross" {
  set_time_limit(300s)
  bough = Bough(Frame { middle: Point {}, half: Point { x: 7.0 * pitch, y: 4.5 * pitch } })
  var rng = random.new(1), crossings = 0
  for _ in 0..10_000 {
    paths = grow(bough, thicket(edit rng)).map(stem => stem.path())
    for i, path in paths { crossings += paths[..i].count(other => cross(path, other)) }
  }

  expect crossings == 0
}

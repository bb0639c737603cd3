// Finds the spaces that the leaves have closed off from the outside.
import ./branch { Branch }
import ./hex { Cell, Direction }
import ./leaf { Leaf, has_leaf }

part proofs/chamber

pub data Chamber { cells: List<Cell> }

// The largest chamber that the leaves enclose as they lie now.
pub fn largest(branch: Branch) -> Chamber? {
  claim if result is some(chamber) { is_chamber(branch.leaves, chamber.cells) }

  // No chamber is missed.
  claim every cells: List<Cell> {
    if is_chamber(branch.leaves, cells) { holds_as_many(result, cells) }
  }

  walls = branch.leaves.flat_map(leaf => leaf.cells())
  prove every leaf in branch.leaves {
    every cell in leaf.spine {
      any wall in walls {
        wall.q == cell.q + leaf.bend.q and wall.r == cell.r + leaf.bend.r
      }
    }
  }

  // Each chamber has a corner that one of the searches below starts from.
  prove every cells: List<Cell> {
    if is_chamber(branch.leaves, cells) {
      any wall in walls { is_west_of_corner(wall, cells) }
    }
  } by {
    has_a_corner(branch.leaves, cells)
  }

  radius = walls.map(wall => wall.notches()).max() else return none
  var best: Chamber? = none
  for at, wall in walls {
    invariant every cells: List<Cell> {
      if is_chamber(branch.leaves, cells)
          and any i in 0..at { is_west_of_corner(walls[i], cells) } {
        holds_as_many(best, cells)
      }
    }

    start = wall.step(:east)
    if not is_corner(branch.leaves, start) { continue }
    chamber = flood(branch.leaves, start, radius) else continue
    if chamber.cells.size > (best?.cells.size else 0) { best = chamber }
  }

  best
}

// The first cell in a chamber's top row has leaves above it, so a search need only start at those.
fn is_corner(leaves: [Leaf], cell: Cell) -> Bool {
  is_covered(leaves, cell.step(:northwest)) and is_covered(leaves, cell.step(:northeast))
}

fn is_covered(leaves: [Leaf], cell: Cell) -> Bool {
  claim result == has_leaf(leaves, cell.q, cell.r)

  leaves.any(leaf => leaf.covers(cell))
}

// Spreads through the open cells from `start`. It gives up if it gets `radius` notches from the
// origin, since there are no leaves beyond that.
fn flood(leaves: [Leaf], start: Cell, radius: Int) -> Chamber? {
  proved require are_within(leaves, radius)
  claim if result is some(chamber) { is_chamber(leaves, chamber.cells) }
  claim every whole: List<Cell> {
    if is_chamber(leaves, whole) and whole.has(start) { holds_as_many(result, whole) }
  }

  if is_covered(leaves, start) { return none }
  var cells: List<Cell> = [start], done = 0
  while done < cells.size {
    // The cells so far are one space, and there's no way out of those that are done.
    invariant 0 <= done <= cells.size and is_one_space(leaves, cells) and cells[0] == start
    invariant every i in 0..done { has_no_exit(leaves, cells, cells[i]) }

    // A flood that began in a chamber never gets far enough to give up.
    prove every whole: List<Cell> {
      if is_chamber(leaves, whole) and whole.has(start) {
        distance(cells[done].q, cells[done].r) < radius
      }
    } by {
      lies_within(leaves, cells, whole, start)
      is_inside_its_walls(leaves, whole, radius)
    }

    if cells[done].notches() >= radius { return none }
    spread(leaves, edit cells, done)
    done += 1
  }

  // It has filled the whole of that chamber.
  prove every whole: List<Cell> {
    if is_chamber(leaves, whole) and whole.has(start) { whole.size <= cells.size }
  } by {
    lies_within(leaves, whole, cells, start)
  }

  Chamber { cells }
}

// Adds the open neighbors of one of the cells.
fn spread(leaves: [Leaf], edit cells: List<Cell>, at: Size) {
  proved require at < cells.size and is_one_space(leaves, cells)
  claim (old cells).is_prefix_of(cells) and is_one_space(leaves, cells)
  claim has_no_exit(leaves, cells, cells[at])

  cell = cells[at]
  for way in Direction.all {
    next = cell.step(way)
    if not cells.has(next) and not is_covered(leaves, next) { cells.push(next) }
  }
}

pub spec fn holds_as_many(found: Chamber?, cells: [Cell]) -> Bool {
  found is some(chamber) and chamber.cells.size >= cells.size
}

spec fn distance(q: Int, r: Int) -> Int { max(max(q.abs(), r.abs()), (q + r).abs()) }

spec fn are_within(leaves: [Leaf], radius: Int) -> Bool {
  every leaf in leaves {
    every cell in leaf.spine {
      distance(cell.q + leaf.bend.q, cell.r + leaf.bend.r) <= radius
    }
  }
}

spec fn are_neighbors(a: Cell, b: Cell) -> Bool {
  any way: Direction { b.q == a.q + way.q and b.r == a.r + way.r }
}

// The cells are all open and all different, and each one adjoins an earlier one. So their number is
// the size of a single space.
spec fn is_one_space(leaves: [Leaf], cells: [Cell]) -> Bool {
  cells.size > 0 and every i, cell in cells {
    not has_leaf(leaves, cell.q, cell.r)
      and (every j in 0..i { cells[j] != cell })
      and (i == 0 or any j in 0..i { are_neighbors(cells[j], cell) })
  }
}

// A step from this cell meets a leaf, or stays among the cells.
spec fn has_no_exit(leaves: [Leaf], cells: [Cell], cell: Cell) -> Bool {
  every way: Direction {
    (q, r) = (cell.q + way.q, cell.r + way.r)
    has_leaf(leaves, q, r) or any other in cells { other.q == q and other.r == r }
  }
}

pub spec fn is_chamber(leaves: [Leaf], cells: [Cell]) -> Bool {
  is_one_space(leaves, cells) and every cell in cells { has_no_exit(leaves, cells, cell) }
}

// No open path leads out of a chamber, however long it is and however it winds.
pub proof fn no_way_out(leaves: [Leaf], cells: [Cell], path: [Cell]) {
  require is_chamber(leaves, cells) and path.size > 0 and cells.has(path[0])
  require every i in 1..path.size { are_neighbors(path[i - 1], path[i]) }
  require every cell in path { not has_leaf(leaves, cell.q, cell.r) }
  claim every i in 0..path.size { cells.has(path[i]) }
}

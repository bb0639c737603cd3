// Finds the spaces that the leaves have closed off from the outside.
import ./branch { Branch }
import ./hex { Cell, Direction }
import ./leaf { Leaf, has_leaf }

pub data Chamber { cells: List<Cell> }

// The largest chamber that the leaves enclose as they lie now.
pub fn largest(branch: Branch) -> Chamber? {
  claim if result is some(chamber) { is_chamber(branch.leaves, chamber.cells) }

  walls = branch.leaves.flat_map(leaf => leaf.cells())
  radius = walls.map(wall => wall.notches()).max() else return none
  var best: Chamber? = none
  for wall in walls {
    start = wall.step(:east)
    if not is_corner(branch.leaves, start) { continue }
    chamber = flood(branch.leaves, start, radius) else continue
    if chamber.cells.size > (best?.cells.size else 0) { best = chamber }
  }

  best
}

// The first cell in a chamber's top row has leaves above it, so a search need only start at those.
fn is_corner(leaves: [Leaf], cell: Cell) -> Bool {
  is_covered(leaves, cell.step(:northwest)) and is_covered(leaves, cell.step(:northeast))
}

fn is_covered(leaves: [Leaf], cell: Cell) -> Bool {
  claim result == has_leaf(leaves, cell.q, cell.r)

  leaves.any(leaf => leaf.covers(cell))
}

// Spreads through the open cells from `start`. It gives up if it gets `radius` notches from the
// origin, since there are no leaves beyond that.
fn flood(leaves: [Leaf], start: Cell, radius: Int) -> Chamber? {
  claim if result is some(chamber) { is_chamber(leaves, chamber.cells) }

  if is_covered(leaves, start) { return none }
  var cells: List<Cell> = [start], done = 0
  while done < cells.size {
    invariant 0 <= done <= cells.size and is_one_space(leaves, cells)
    invariant every i in 0..done { has_no_exit(leaves, cells, cells[i]) }

    if cells[done].notches() >= radius { return none }
    spread(leaves, edit cells, done)
    done += 1
  }

  Chamber { cells }
}

// Adds the open neighbors of one of the cells.
fn spread(leaves: [Leaf], edit cells: List<Cell>, at: Size) {
  proved require at < cells.size and is_one_space(leaves, cells)
  claim (old cells).is_prefix_of(cells) and is_one_space(leaves, cells)
  claim has_no_exit(leaves, cells, cells[at])

  cell = cells[at]
  for way in Direction.all {
    next = cell.step(way)
    if not cells.has(next) and not is_covered(leaves, next) { cells.push(next) }
  }
}

spec fn are_neighbors(a: Cell, b: Cell) -> Bool {
  any way: Direction { b.q == a.q + way.q and b.r == a.r + way.r }
}

// The cells are all open and all different, and each one adjoins an earlier one. So their number is
// the size of a single space.
spec fn is_one_space(leaves: [Leaf], cells: [Cell]) -> Bool {
  cells.size > 0 and every i, cell in cells {
    not has_leaf(leaves, cell.q, cell.r)
      and (every j in 0..i { cells[j] != cell })
      and (i == 0 or any j in 0..i { are_neighbors(cells[j], cell) })
  }
}

// A step from this cell meets a leaf, or stays among the cells.
spec fn has_no_exit(leaves: [Leaf], cells: [Cell], cell: Cell) -> Bool {
  every way: Direction {
    (q, r) = (cell.q + way.q, cell.r + way.r)
    has_leaf(leaves, q, r) or any other in cells { other.q == q and other.r == r }
  }
}

pub spec fn is_chamber(leaves: [Leaf], cells: [Cell]) -> Bool {
  is_one_space(leaves, cells) and every cell in cells { has_no_exit(leaves, cells, cell) }
}

// No open path leads out of a chamber, however long it is and however it winds.
pub proof fn no_way_out(leaves: [Leaf], cells: [Cell], path: [Cell]) {
  require is_chamber(leaves, cells) and path.size > 0 and cells.has(path[0])
  require every i in 1..path.size { are_neighbors(path[i - 1], path[i]) }
  require every cell in path { not has_leaf(leaves, cell.q, cell.r) }
  claim every i in 0..path.size { cells.has(path[i]) }
}

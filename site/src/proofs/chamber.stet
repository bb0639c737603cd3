// Why the search misses no chamber.
part of chamber

// A space lies either wholly inside a chamber or wholly outside it.
proof fn inside_or_out(leaves: [Leaf], space: [Cell], chamber: [Cell], at: Int) {
  require is_one_space(leaves, space) and is_chamber(leaves, chamber) and 0 <= at < space.size
  claim chamber.has(space[at]) == chamber.has(space[0])
  decreases at

  prove every earlier in 0..at {
    if are_neighbors(space[earlier], space[at]) { chamber.has(space[at]) == chamber.has(space[0]) }
  } by {
    inside_or_out(leaves, space, chamber, earlier)
  }
}

proof fn lies_within(leaves: [Leaf], space: [Cell], chamber: [Cell], shared: Cell) {
  require is_one_space(leaves, space) and is_chamber(leaves, chamber)
  require space.has(shared) and chamber.has(shared)
  claim every cell in space { chamber.has(cell) }
  claim space.size <= chamber.size

  prove every at in 0..space.size { chamber.has(space[at]) == chamber.has(space[0]) } by {
    inside_or_out(leaves, space, chamber, at)
  }

  pigeonhole(space, cell => cell, chamber)
}

// There's a wall beyond a chamber's farthest cell.
proof fn is_inside_its_walls(leaves: [Leaf], chamber: [Cell], radius: Int) {
  require is_chamber(leaves, chamber) and are_within(leaves, radius)
  claim every cell in chamber { distance(cell.q, cell.r) < radius }

  far = chamber[farthest(chamber)]
  prove every way: Direction {
    distance(far.q + way.q, far.r + way.r) <= max(radius, distance(far.q, far.r))
  }
}

spec fn farthest(cells: [Cell]) -> Int {
  require cells.size > 0
  claim 0 <= result < cells.size
  claim every cell in cells {
    distance(cell.q, cell.r) <= distance(cells[result].q, cells[result].r)
  }

  last = cells.size - 1
  if last == 0 { return 0 }
  best = farthest(cells[..last])
  if distance(cells[last].q, cells[last].r) > distance(cells[best].q, cells[best].r) {
    last
  } else {
    best
  }
}

// The first cell in a chamber's top row has leaves to its west and above it.
proof fn has_a_corner(leaves: [Leaf], chamber: [Cell]) {
  require is_chamber(leaves, chamber)

  first = chamber[top_left(chamber)]
  claim has_leaf(leaves, first.q - 1, first.r)
  claim has_leaf(leaves, first.q, first.r - 1) and has_leaf(leaves, first.q + 1, first.r - 1)
}

spec fn top_left(cells: [Cell]) -> Int {
  require cells.size > 0
  claim 0 <= result < cells.size
  claim every cell in cells { not comes_before(cell, cells[result]) }

  last = cells.size - 1
  if last == 0 { return 0 }
  best = top_left(cells[..last])
  if comes_before(cells[last], cells[best]) { last } else { best }
}

spec fn comes_before(a: Cell, b: Cell) -> Bool { a.r < b.r or (a.r == b.r and a.q < b.q) }

spec fn is_west_of_corner(wall: Cell, chamber: [Cell]) -> Bool {
  chamber.size > 0
    and wall.q + 1 == chamber[top_left(chamber)].q
    and wall.r == chamber[top_left(chamber)].r
}

// The leaves of a branch and the seams between them. Leaves that are stitched together, directly or
// through others, make up one *side*, and a side only ever moves as a whole.
import ./hex { Cell, Direction }
import ./leaf { Leaf, are_apart, has_leaf, spines_miss, stem_stiffness }

// A place on a leaf: the leaf's position in the branch, and a cell's position in its spine.
pub data Spot { leaf: Size, part: Size }

pub data Seam { a: Spot, b: Spot }

// Why a side can't move. Each case names the leaf that's the cause.
pub type Snag = overbent(leaf: Size) | blocked(leaf: Size)

pub type Branch {
  pub readonly leaves: List<Leaf>,
  // A number for each leaf, which is the same for all the leaves of a side.
  pub readonly sides: List<Size>,
  pub readonly seams: List<Seam>,
}
  claim @sides.size == @leaves.size
  // No stem is ever bent beyond its reach.
  claim every leaf in @leaves { is_within_reach(leaf) }
  // Stitched edges never separate.
  claim every seam in @seams {
    is_joined(@leaves, seam) and @sides[seam.a.leaf] == @sides[seam.b.leaf]
  }
  // No two leaves overlap, now or when they spring back.
  claim every i, a in @leaves {
    every j, b in @leaves { i == j or keep_clear(a, b, @sides[i] == @sides[j]) }
  }
  // Nothing holds an unstitched leaf.
  claim every i, leaf in @leaves {
    is_stitched(@seams, i) or (leaf.held_bend == Cell {} and is_alone(@sides, i))
  }

spec fn is_within_reach(leaf: Leaf) -> Bool {
  is_within(leaf.bend.q, leaf.bend.r, leaf.age.reach)
    and is_within(leaf.held_bend.q, leaf.held_bend.r, leaf.age.reach)
}

spec fn is_within(q: Int, r: Int, reach: Int) -> Bool {
  -reach <= q <= reach and -reach <= r <= reach and -reach <= q + r <= reach
}

pub spec fn is_spot(leaves: [Leaf], spot: Spot) -> Bool {
  spot.leaf < leaves.size and spot.part < leaves[spot.leaf].spine.size
}

pub spec fn lies_at(leaves: [Leaf], spot: Spot, q: Int, r: Int) -> Bool {
  if not is_spot(leaves, spot) { return false }
  leaf = leaves[spot.leaf]
  leaf.spine[spot.part].q + leaf.bend.q == q and leaf.spine[spot.part].r + leaf.bend.r == r
}

// The seam's two ends are in cells that share an edge.
pub spec fn is_joined(leaves: [Leaf], seam: Seam) -> Bool {
  if not (is_spot(leaves, seam.a) and is_spot(leaves, seam.b)) { return false }
  a = leaves[seam.a.leaf]
  b = leaves[seam.b.leaf]
  q = a.spine[seam.a.part].q + a.bend.q - b.spine[seam.b.part].q - b.bend.q
  r = a.spine[seam.a.part].r + a.bend.r - b.spine[seam.b.part].r - b.bend.r
  -1 <= q <= 1 and -1 <= r <= 1 and -1 <= q + r <= 1 and (q != 0 or r != 0)
}

// Leaves of one side spring back together. Otherwise either of them may, or both, or neither.
spec fn keep_clear(a: Leaf, b: Leaf, are_one_side: Bool) -> Bool {
  miss(a, a.bend, b, b.bend)
    and miss(a, a.held_bend, b, b.held_bend)
    and if are_one_side {
      a.bend.q - a.held_bend.q == b.bend.q - b.held_bend.q
        and a.bend.r - a.held_bend.r == b.bend.r - b.held_bend.r
    } else {
      miss(a, a.bend, b, b.held_bend) and miss(a, a.held_bend, b, b.bend)
    }
}

spec fn miss(a: Leaf, a_bend: Cell, b: Leaf, b_bend: Cell) -> Bool {
  spines_miss(a.spine, b.spine, a_bend.q - b_bend.q, a_bend.r - b_bend.r)
}

pub spec fn is_stitched(seams: [Seam], leaf: Int) -> Bool {
  any seam in seams { seam.a.leaf == leaf or seam.b.leaf == leaf }
}

spec fn is_alone(sides: [Size], leaf: Int) -> Bool {
  every other in 0..sides.size { other == leaf or sides[other] != sides[leaf] }
}

// Returns none if a leaf is bent, or lies on another.
pub fn Branch.of(leaves: [Leaf]) -> Branch? {
  claim if result is some(branch) { branch.leaves == leaves and branch.seams.is_empty() }

  if leaves.any(leaf => leaf.bend != Cell {} or leaf.held_bend != Cell {}) { return none }
  for i, a in leaves {
    for j, b in leaves {
      if i != j and not are_apart(a, a.bend, b, b.bend) { return none }
    }
  }

  Branch { leaves, sides: List.filled_by(leaves.size, i => i), seams: [] }
}

pub fn Branch.has_spot(self, spot: Spot) -> Bool {
  spot.leaf < @leaves.size and spot.part < @leaves[spot.leaf].spine.size
}

pub fn Branch.cell_of(self, spot: Spot) -> Cell {
  leaf = @leaves[spot.leaf]
  leaf.spine[spot.part].plus(leaf.bend)
}

pub fn Branch.spot_at(self, cell: Cell) -> Spot? {
  claim (result is none) == not has_leaf(@leaves, cell.q, cell.r)
  claim if result is some(spot) { lies_at(@leaves, spot, cell.q, cell.r) }

  for i, leaf in @leaves {
    if leaf.spine.find(cell.minus(leaf.bend)) is some(part) { return Spot { leaf: i, part } }
  }

  none
}

pub fn Branch.are_one_side(self, a: Size, b: Size) -> Bool { @sides[a] == @sides[b] }

// How stiff this leaf's side is, which is the sum over all of its stems.
pub fn Branch.stiffness(self, leaf: Size) -> Int {
  require leaf < @leaves.size
  claim result == side_stiffness(self, leaf)

  var total = 0
  for i in 0..@leaves.size {
    total += if @are_one_side(i, leaf) { @leaves[i].stiffness() } else { 0 }
  }

  total
}

pub spec fn side_stiffness(branch: Branch, leaf: Int) -> Int {
  range_list(0, branch.leaves.size).sum(i => {
    if branch.sides[i] == branch.sides[leaf] { stem_stiffness(branch.leaves[i]) } else { 0 }
  })
}

// What stops this leaf's side from moving one notch, if anything does.
pub fn Branch.snag(self, leaf: Size, direction: Direction) -> Snag? {
  require leaf < @leaves.size
  claim (result is some(:overbent(_))) == would_overbend(self, leaf, direction)
  claim (result is none) == can_move(self, leaf, direction)
  claim if result is some(snag) { is_snagged_by(self, leaf, direction, snag) }

  for i, mover in @leaves {
    if not @are_one_side(i, leaf) { continue }
    if mover.bend.step(direction).notches() > mover.age.reach { return :overbent(i) }
  }

  for i, other in @leaves {
    if not @are_one_side(i, leaf) and @would_hit(leaf, direction, other) { return :blocked(i) }
  }

  none
}

// The leaf that a snag names really would be overbent, or run into.
pub spec fn is_snagged_by(branch: Branch, leaf: Int, direction: Direction, snag: Snag) -> Bool {
  any i, mover in branch.leaves {
    branch.sides[i] == branch.sides[leaf] and match snag {
      :overbent(named) => named == i
        and not is_within(mover.bend.q + direction.q, mover.bend.r + direction.r, mover.age.reach)
      :blocked(named) => named < branch.leaves.size
        and branch.sides[named] != branch.sides[leaf]
        and not has_room(mover, direction, branch.leaves[named])
    }
  }
}

spec fn would_overbend(branch: Branch, leaf: Int, direction: Direction) -> Bool {
  any i, mover in branch.leaves {
    branch.sides[i] == branch.sides[leaf]
      and not is_within(mover.bend.q + direction.q, mover.bend.r + direction.r, mover.age.reach)
  }
}

spec fn has_room(mover: Leaf, direction: Direction, other: Leaf) -> Bool {
  (q, r) = (mover.bend.q + direction.q, mover.bend.r + direction.r)
  spines_miss(mover.spine, other.spine, q - other.bend.q, r - other.bend.r)
    and spines_miss(mover.spine, other.spine, q - other.held_bend.q, r - other.held_bend.r)
}

pub spec fn can_move(branch: Branch, leaf: Int, direction: Direction) -> Bool {
  not would_overbend(branch, leaf, direction) and every j, other in branch.leaves {
    branch.sides[j] == branch.sides[leaf] or every i, mover in branch.leaves {
      branch.sides[i] != branch.sides[leaf] or has_room(mover, direction, other)
    }
  }
}

// The other leaf keeps both the place where it is and the place that it would spring back to.
fn Branch.would_hit(self, leaf: Size, direction: Direction, other: Leaf) -> Bool {
  claim result == any i, mover in @leaves {
    @sides[i] == @sides[leaf] and not has_room(mover, direction, other)
  }

  for i, mover in @leaves {
    if not @are_one_side(i, leaf) { continue }
    bend = mover.bend.step(direction)
    if not are_apart(mover, bend, other, other.bend) { return true }
    if not are_apart(mover, bend, other, other.held_bend) { return true }
  }

  false
}

// Moves this leaf by one notch, along with all that's stitched to it.
pub fn Branch.pull(edit self, leaf: Size, direction: Direction) {
  require leaf < @leaves.size
  claim succeeds == can_move(old self, leaf, direction)
  claim if fails snag { is_snagged_by(old self, leaf, direction, snag) }
  claim if fails { identical(self, old self) } else { has_moved(old self, self, leaf, direction) }

  if @snag(leaf, direction) is some(snag) { fail snag }
  @leaves = List.filled_by(@leaves.size, i => {
    mover = @leaves[i]
    if @sides[i] == @sides[leaf] {
      Leaf { ..mover, bend: mover.bend.step(direction) }
    } else {
      mover
    }
  })
}

// This leaf's side has gone one notch in the direction, and nothing else has changed.
pub spec fn has_moved(before: Branch, after: Branch, leaf: Int, direction: Direction) -> Bool {
  after.seams == before.seams and after.sides == before.sides and every i, was in before.leaves {
    now = after.leaves[i]
    notches = if before.sides[i] == before.sides[leaf] { 1 } else { 0 }
    now == Leaf { ..was, bend: now.bend }
      and now.bend.q == was.bend.q + notches * direction.q
      and now.bend.r == was.bend.r + notches * direction.r
  }
}

// Lets every leaf go back to where silk holds it, or to where it grew.
pub fn Branch.spring_back(edit self) {
  claim has_sprung_back(old self, self)

  @leaves = @leaves.map(leaf => Leaf { ..leaf, bend: leaf.held_bend })
}

pub spec fn has_sprung_back(before: Branch, after: Branch) -> Bool {
  after.seams == before.seams
    and after.sides == before.sides
    and every i, was in before.leaves { after.leaves[i] == Leaf { ..was, bend: was.held_bend } }
}

// A seam needs two edges that touch, and that aren't tied together already.
pub fn Branch.can_stitch(self, seam: Seam) -> Bool {
  claim result == joins_two_sides(self, seam)

  @has_spot(seam.a)
    and @has_spot(seam.b)
    and not @are_one_side(seam.a.leaf, seam.b.leaf)
    and @cell_of(seam.a).touches(@cell_of(seam.b))
}

pub spec fn joins_two_sides(branch: Branch, seam: Seam) -> Bool {
  is_joined(branch.leaves, seam) and branch.sides[seam.a.leaf] != branch.sides[seam.b.leaf]
}

// Makes two sides one, and holds it where it is. Every other leaf springs back.
pub fn Branch.stitch(edit self, seam: Seam) {
  require @can_stitch(seam)
  claim has_stitched(old self, self, seam)

  (kept, merged) = (@sides[seam.a.leaf], @sides[seam.b.leaf])
  sides = @sides.map(side => if side == merged { kept } else { side })
  leaves = List.filled_by(@leaves.size, i => {
    leaf = @leaves[i]
    bend = if sides[i] == kept { leaf.bend } else { leaf.held_bend }
    Leaf { ..leaf, bend, held_bend: bend }
  })

  self = Branch { leaves, sides, seams: @seams + [seam] }
}

pub spec fn has_stitched(before: Branch, after: Branch, seam: Seam) -> Bool {
  if not (is_joined(before.leaves, seam) and after.leaves.size == before.leaves.size) {
    return false
  }

  // The two sides become one, and no others are joined or parted.
  joined = [before.sides[seam.a.leaf], before.sides[seam.b.leaf]]
  are_merged = every i, a in before.sides {
    every j, b in before.sides {
      (after.sides[i] == after.sides[j]) == (a == b or (joined.has(a) and joined.has(b)))
    }
  }

  are_held = every i, was in before.leaves {
    bend = if after.sides[i] == after.sides[seam.a.leaf] { was.bend } else { was.held_bend }
    after.leaves[i] == Leaf { ..was, bend, held_bend: bend }
  }

  after.seams == before.seams + [seam] and are_merged and are_held
}

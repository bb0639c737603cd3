// A chain of ants, stretched in a straight line from the edge of one leaf to the edge of another.
import ./branch { Branch, Spot, is_spot }
import ./hex { Direction }

pub const ants_per_notch = 2

// No branch has a gap that's wider than this.
const widest_gap = 12

// `gap` is the number of open cells between the two spots. Hauling narrows it, but all the ants
// stay on until they let go.
pub data Chain { from: Spot, to: Spot, direction: Direction, gap: Size, ants: Size }

// The chain's ends are on different sides, in line, and as far apart as it says.
pub spec fn spans(branch: Branch, chain: Chain) -> Bool {
  if not (is_spot(branch.leaves, chain.from) and is_spot(branch.leaves, chain.to)) { return false }
  (a, b) = (branch.leaves[chain.from.leaf], branch.leaves[chain.to.leaf])
  (start, end) = (a.spine[chain.from.part], b.spine[chain.to.part])
  branch.sides[chain.from.leaf] != branch.sides[chain.to.leaf]
    and end.q + b.bend.q == start.q + a.bend.q + chain.direction.q * (chain.gap + 1)
    and end.r + b.bend.r == start.r + a.bend.r + chain.direction.r * (chain.gap + 1)
}

// The chain from this spot to the first leaf in that direction. There's none if that leaf is on the
// same side, or is touching already.
pub fn cast(branch: Branch, from: Spot, direction: Direction) -> Chain? {
  claim if result is some(chain) {
    spans(branch, chain)
      and chain.from == from
      and chain.direction == direction
      and chain.gap > 0
      and chain.ants == chain.gap * 2
  }

  if not branch.has_spot(from) { return none }
  start = branch.cell_of(from)
  for gap in 0..=widest_gap {
    to = branch.spot_at(start.step(direction, count: gap + 1)) else continue
    if gap == 0 or branch.are_one_side(from.leaf, to.leaf) { return none }
    return Chain { from, to, direction, gap, ants: gap * ants_per_notch }
  }

  none
}

// Every chain that could leave this leaf, if there were enough ants.
pub fn all_from(branch: Branch, leaf: Size) -> List<Chain> {
  var chains = List<Chain>()
  for part in 0..branch.leaves[leaf].spine.size {
    for direction in Direction.all {
      if cast(branch, Spot { leaf, part }, direction) is some(chain) { chains.push(chain) }
    }
  }

  chains
}

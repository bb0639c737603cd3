// A chain of ants, stretched in a straight line from the edge of one leaf to the edge of another.
import ./branch { Branch, Spot, has_moved, is_spot, lies_at }
import ./hex { Direction, opposite }
import ./leaf { has_leaf }

pub const ants_per_notch = 2

// No branch has a gap that's wider than this.
const widest_gap = 12

// `gap` is the number of open cells between the two spots. Hauling narrows it, but all the ants
// stay on until they let go.
pub data Chain { from: Spot, to: Spot, direction: Direction, gap: Size, ants: Size }

// The chain's ends are on different sides, in line, and as far apart as it says.
pub spec fn spans(branch: Branch, chain: Chain) -> Bool {
  if not (is_spot(branch.leaves, chain.from) and is_spot(branch.leaves, chain.to)) { return false }
  (a, b) = (branch.leaves[chain.from.leaf], branch.leaves[chain.to.leaf])
  (start, end) = (a.spine[chain.from.part], b.spine[chain.to.part])
  branch.sides[chain.from.leaf] != branch.sides[chain.to.leaf]
    and end.q + b.bend.q == start.q + a.bend.q + chain.direction.q * (chain.gap + 1)
    and end.r + b.bend.r == start.r + a.bend.r + chain.direction.r * (chain.gap + 1)
}

// No leaf lies between the chain's ends.
pub spec fn crosses_open_cells(branch: Branch, chain: Chain) -> Bool {
  if not is_spot(branch.leaves, chain.from) { return false }
  leaf = branch.leaves[chain.from.leaf]
  (q, r) =
    (leaf.spine[chain.from.part].q + leaf.bend.q, leaf.spine[chain.from.part].r + leaf.bend.r)
  every count in 1..=chain.gap {
    not has_leaf(branch.leaves, q + chain.direction.q * count, r + chain.direction.r * count)
  }
}

// A chain that could be stretched, given the ants. It runs straight from one side to another,
// across one to twelve open cells, and takes two ants for each.
pub spec fn is_lane(branch: Branch, chain: Chain) -> Bool {
  spans(branch, chain)
    and crosses_open_cells(branch, chain)
    and 1 <= chain.gap <= 12
    and chain.ants == chain.gap * 2
}

// The two differ at most in which part of the far leaf they name, if that leaf doubles back.
pub spec fn is_same_lane(a: Chain, b: Chain) -> Bool {
  a.from == b.from and a.direction == b.direction and a.gap == b.gap and a.to.leaf == b.to.leaf
}

// The chain from this spot to the first leaf in that direction. There's none if that leaf is on the
// same side, or is touching already.
pub fn cast(branch: Branch, from: Spot, direction: Direction) -> Chain? {
  claim if result is some(chain) {
    is_lane(branch, chain) and chain.from == from and chain.direction == direction
  }

  // If there's such a chain, it's found.
  claim every lane: Chain {
    if is_lane(branch, lane) and lane.from == from and lane.direction == direction {
      result is some(chain) and is_same_lane(chain, lane)
    }
  }

  if not branch.has_spot(from) { return none }
  start = branch.cell_of(from)
  for gap in 0..=widest_gap {
    to = branch.spot_at(start.step(direction, count: gap + 1)) else continue
    prove every lane: Chain {
      if is_lane(branch, lane) and lane.from == from and lane.direction == direction {
        lane.gap == gap and lane.to.leaf == to.leaf
      }
    } by {
      ends_at_first_leaf(branch, lane, gap, to)
    }

    if gap == 0 or branch.are_one_side(from.leaf, to.leaf) { return none }
    return Chain { from, to, direction, gap, ants: gap * ants_per_notch }
  }

  none
}

proof fn ends_at_first_leaf(branch: Branch, lane: Chain, gap: Int, to: Spot) {
  require is_lane(branch, lane) and gap >= 0

  leaf = branch.leaves[lane.from.leaf]
  (q, r) = (leaf.spine[lane.from.part].q + leaf.bend.q, leaf.spine[lane.from.part].r + leaf.bend.r)
  way = lane.direction

  require every count in 1..=gap {
    not has_leaf(branch.leaves, q + way.q * count, r + way.r * count)
  }

  require lies_at(branch.leaves, to, q + way.q * (gap + 1), r + way.r * (gap + 1))

  claim lane.gap == gap and lane.to.leaf == to.leaf

  prove has_leaf(branch.leaves, q + way.q * (gap + 1), r + way.r * (gap + 1))
  prove has_leaf(branch.leaves, q + way.q * (lane.gap + 1), r + way.r * (lane.gap + 1))
  prove lane.gap == gap
}

// A leaf could come into a chain's way only from the next cell in line, which was open too.
pub proof fn hauling_keeps_it_open(
  before: Branch,
  after: Branch,
  held: Chain,
  leaf: Size,
  way: Direction,
) {
  require spans(before, held) and crosses_open_cells(before, held) and held.gap > 0
  require (leaf == held.from.leaf and way == held.direction)
    or (leaf == held.to.leaf and way == opposite(held.direction))
  require has_moved(before, after, leaf, way)
  claim crosses_open_cells(after, Chain { ..held, gap: held.gap - 1 })

  near = before.leaves[held.from.leaf]
  (q, r) = (near.spine[held.from.part].q + near.bend.q, near.spine[held.from.part].r + near.bend.r)
  (step_q, step_r) = (held.direction.q, held.direction.r)
  moved = if leaf == held.from.leaf { 1 } else { 0 }
  prove every count in 1..held.gap {
    not has_leaf(after.leaves, q + step_q * (count + moved), r + step_r * (count + moved))
  } by {
    prove not has_leaf(before.leaves, q + step_q * (count + 1), r + step_r * (count + 1))
  }
}

// Every chain that could leave this leaf, if there were enough ants.
pub fn all_from(branch: Branch, leaf: Size) -> List<Chain> {
  require leaf < branch.leaves.size
  claim every chain in result { is_lane(branch, chain) and chain.from.leaf == leaf }
  claim every lane: Chain {
    if is_lane(branch, lane) and lane.from.leaf == leaf {
      any chain in result { is_same_lane(chain, lane) }
    }
  }

  var chains = List<Chain>()
  for part in 0..branch.leaves[leaf].spine.size {
    invariant every lane: Chain {
      if is_lane(branch, lane) and lane.from.leaf == leaf and lane.from.part < part {
        any chain in chains { is_same_lane(chain, lane) }
      }
    }

    for at, direction in Direction.all {
      invariant every lane: Chain {
        is_done = lane.from.part < part or (lane.from.part == part and Int(lane.direction) < at)
        if is_lane(branch, lane) and lane.from.leaf == leaf and is_done {
          any chain in chains { is_same_lane(chain, lane) }
        }
      }

      if cast(branch, Spot { leaf, part }, direction) is some(chain) { chains.push(chain) }
    }
  }

  chains
}

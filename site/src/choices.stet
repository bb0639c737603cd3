// What a player can choose from. Moves that would come to the same thing are listed once.
import ./branch { Branch, Seam, Spot, is_joined }
import ./chain { Chain, is_lane }
import ./game { Game, Refusal, is_allowed, is_true_of }
import ./hex { Cell }

// The chains that there are enough ants for. Of those that join the same two sides in the same
// direction, this keeps the shortest.
pub fn chains(game: Game) -> List<Chain> {
  claim every offered in result { is_in_reach(game, offered) }
  claim every lane: Chain {
    if is_in_reach(game, lane) { stands_for(game.branch, result, lane) }
  }

  claim every i, offered in result {
    every j in 0..i { not are_alike(game.branch, result[j], offered) }
  }

  sides = game.branch.sides
  var found = List<Chain>()
  for leaf in 0..sides.size {
    invariant every lane: Chain {
      if is_in_reach(game, lane) and lane.from.leaf < leaf { stands_for(game.branch, found, lane) }
    }

    candidates = chain.all_from(game.branch, leaf)
    for done, candidate in candidates {
      invariant every i in 0..done {
        candidates[i].ants > game.colony.ants or stands_for(game.branch, found, candidates[i])
      }

      if candidate.ants > game.colony.ants { continue }
      twin = found.find_where(other => {
        other.direction == candidate.direction
          and sides[other.from.leaf] == sides[leaf]
          and sides[other.to.leaf] == sides[candidate.to.leaf]
      })

      match twin {
        none => found.push(candidate)
        some(at) => if candidate.gap < found[at].gap { found[at] = candidate }
      }
    }
  }

  found
}

// The chain on offer after the one that's held, or with a step of -1, the one before.
pub fn next_chain(game: Game, step: Int) -> Chain {
  claim if succeeds { is_in_reach(game, result) }
  claim if fails reason { is_true_of(reason, game) }

  // The player has picked no leaves, so they're blamed only if there's no gap between any.
  claim if fails :nothing_to_grip {
    every lane: Chain { not is_lane(game.branch, lane) }
  }

  if has_hauled(game) { fail Refusal.chain_in_use }
  offers = chains(game)
  if offers.is_empty() { fail Refusal.out_of_reach }
  current = offers.find_where(offered => game.chain == offered) else if step > 0 { -1 } else { 0 }
  offers[(current + step).floor_mod(offers.size)]
}

spec fn is_in_reach(game: Game, lane: Chain) -> Bool {
  is_lane(game.branch, lane) and lane.ants <= game.colony.ants
}

spec fn are_alike(branch: Branch, a: Chain, b: Chain) -> Bool {
  a.direction == b.direction
    and branch.sides.get(a.from.leaf) == branch.sides.get(b.from.leaf)
    and branch.sides.get(a.to.leaf) == branch.sides.get(b.to.leaf)
}

// One of the chains on offer is like this one, and no longer.
spec fn stands_for(branch: Branch, offers: [Chain], lane: Chain) -> Bool {
  any offered in offers { are_alike(branch, offered, lane) and offered.gap <= lane.gap }
}

// One seam for each pair of leaves that could be stitched. After a haul, these are just the seams
// that would hold a hauled leaf, and one that joins the chain's own two sides comes first.
pub fn seams(game: Game) -> List<Seam> {
  claim every offered in result { is_worth_stitching(game, offered) }
  claim every seam: Seam {
    if is_worth_stitching(game, seam) { has_pair(result, seam) }
  }

  if game.silk_left() == 0 { return [] }
  count = game.branch.leaves.size
  var found = List<Seam>()
  for a in 0..count {
    invariant every offered in found { is_worth_stitching(game, offered) }
    invariant every seam: Seam {
      if is_worth_stitching(game, seam) and min(seam.a.leaf, seam.b.leaf) < a {
        has_pair(found, seam)
      }
    }

    for b in a + 1..count {
      invariant every seam: Seam {
        (low, high) = (min(seam.a.leaf, seam.b.leaf), max(seam.a.leaf, seam.b.leaf))
        if is_worth_stitching(game, seam) and (low < a or (low == a and high < b)) {
          has_pair(found, seam)
        }
      }

      if game.branch.are_one_side(a, b) { continue }
      if has_hauled(game) and not is_hauled(game, a) and not is_hauled(game, b) { continue }
      if best_contact(game, a, b) is some(seam) { found.push(seam) }
    }
  }

  found.sorted_by(seam => not closes_chain(game, seam))
}

pub fn why_no_seam(game: Game) -> Refusal {
  claim if seams(game).is_empty() { is_true_of(result, game) }

  if game.silk_left() == 0 { return :no_silk }
  if has_hauled(game) { :nothing_hauled_touches } else { :nothing_touches }
}

// The rules allow the seam, and it wouldn't throw away the hauls that have just been made.
spec fn is_worth_stitching(game: Game, seam: Seam) -> Bool {
  leaves = game.branch.leaves
  is_allowed(game, :stitch(seam))
    and ((every leaf in leaves { leaf.bend == leaf.held_bend })
      or leaves[seam.a.leaf].bend != leaves[seam.a.leaf].held_bend
      or leaves[seam.b.leaf].bend != leaves[seam.b.leaf].held_bend)
}

spec fn has_pair(offers: [Seam], seam: Seam) -> Bool {
  any offered in offers { joins(offered, seam.a.leaf, seam.b.leaf) }
}

spec fn joins(seam: Seam, a: Size, b: Size) -> Bool {
  (seam.a.leaf == a and seam.b.leaf == b) or (seam.a.leaf == b and seam.b.leaf == a)
}

// Whether the chain is holding any leaf away from where it would spring back to.
pub fn has_hauled(game: Game) -> Bool {
  game.branch.leaves.any(leaf => leaf.bend != leaf.held_bend)
}

fn is_hauled(game: Game, leaf: Size) -> Bool {
  game.branch.leaves[leaf].bend != game.branch.leaves[leaf].held_bend
}

fn closes_chain(game: Game, seam: Seam) -> Bool {
  held = game.chain else return false
  [seam.a.leaf, seam.b.leaf].all(leaf => {
    game.branch.are_one_side(leaf, held.from.leaf) or game.branch.are_one_side(leaf, held.to.leaf)
  })
}

// Two leaves may touch along several edges, and any would do. The seam goes where the chain has
// closed, or else in the middle.
fn best_contact(game: Game, a: Size, b: Size) -> Seam? {
  require a < game.branch.leaves.size and b < game.branch.leaves.size
  claim if result is some(seam) { is_joined(game.branch.leaves, seam) and joins(seam, a, b) }
  claim every seam: Seam {
    if is_joined(game.branch.leaves, seam) and joins(seam, a, b) { result is not none }
  }

  branch = game.branch
  b_cells = branch.leaves[b].cells()
  var contacts = List<Seam>()
  for i, cell in branch.leaves[a].cells() {
    invariant every seam in contacts { is_joined(branch.leaves, seam) and joins(seam, a, b) }
    invariant contacts.size > 0 or every x in 0..i {
      every y in 0..b_cells.size { not is_contact(branch, a, x, b, y) }
    }

    for j, other in b_cells {
      invariant contacts.size > 0 or every x in 0..=i {
        every y in 0..if x < i { b_cells.size } else { j } { not is_contact(branch, a, x, b, y) }
      }

      if not cell.touches(other) { continue }
      contacts.push(Seam { a: Spot { leaf: a, part: i }, b: Spot { leaf: b, part: j } })
    }
  }

  contacts.first_where(seam => is_under_chain(game, seam))
    else return contacts.get(contacts.size / 2)
}

spec fn is_contact(branch: Branch, a: Size, a_part: Size, b: Size, b_part: Size) -> Bool {
  is_joined(branch.leaves, Seam {
    a: Spot { leaf: a, part: a_part },
    b: Spot { leaf: b, part: b_part },
  })
}

fn is_under_chain(game: Game, seam: Seam) -> Bool {
  held = game.chain else return false
  seam == Seam { a: held.from, b: held.to } or seam == Seam { a: held.to, b: held.from }
}

// Where the leaves would be if the ants hauled until they could go no further.
pub fn forecast(take game: Game) -> Branch {
  claim terminates

  game.play(:haul_all) catch _ { return game.branch }
  game.branch
}

// What a player can choose from. Moves that would come to the same thing are listed once.
import ./branch { Branch, Seam, Spot }
import ./chain { Chain }
import ./game { Game }
import ./hex { Cell }

// The chains that there are enough ants for. Of those that join the same two sides in the same
// direction, this keeps the shortest.
pub fn chains(game: Game) -> List<Chain> {
  sides = game.branch.sides
  var found = List<Chain>()
  for leaf in 0..sides.size {
    for candidate in chain.all_from(game.branch, leaf) {
      if candidate.ants > game.colony.ants { continue }
      twin = found.find_where(other => {
        other.direction == candidate.direction
          and sides[other.from.leaf] == sides[leaf]
          and sides[other.to.leaf] == sides[candidate.to.leaf]
      })

      match twin {
        none => found.push(candidate)
        some(at) => if candidate.gap < found[at].gap { found[at] = candidate }
      }
    }
  }

  found
}

// One seam for each pair of leaves that could be stitched. After a haul, these are just the seams
// that would hold a hauled leaf, and one that joins the chain's own two sides comes first.
pub fn seams(game: Game) -> List<Seam> {
  if game.silk_left() == 0 { return [] }
  count = game.branch.leaves.size
  var found = List<Seam>()
  for a in 0..count {
    for b in a + 1..count {
      if game.branch.are_one_side(a, b) { continue }
      if has_hauled(game) and not is_hauled(game, a) and not is_hauled(game, b) { continue }
      if best_contact(game, a, b) is some(seam) { found.push(seam) }
    }
  }

  found.sorted_by(seam => not closes_chain(game, seam))
}

// Whether the chain is holding any leaf away from where it would spring back to.
pub fn has_hauled(game: Game) -> Bool {
  game.branch.leaves.any(leaf => leaf.bend != leaf.held_bend)
}

fn is_hauled(game: Game, leaf: Size) -> Bool {
  game.branch.leaves[leaf].bend != game.branch.leaves[leaf].held_bend
}

fn closes_chain(game: Game, seam: Seam) -> Bool {
  held = game.chain else return false
  [seam.a.leaf, seam.b.leaf].all(leaf => {
    game.branch.are_one_side(leaf, held.from.leaf) or game.branch.are_one_side(leaf, held.to.leaf)
  })
}

// Two leaves may touch along several edges, and any would do. The seam goes where the chain has
// closed, or else in the middle.
fn best_contact(game: Game, a: Size, b: Size) -> Seam? {
  branch = game.branch
  b_cells = branch.leaves[b].cells()
  var contacts = List<Seam>()
  for i, cell in branch.leaves[a].cells() {
    for j, other in b_cells {
      if not cell.touches(other) { continue }
      contacts.push(Seam { a: Spot { leaf: a, part: i }, b: Spot { leaf: b, part: j } })
    }
  }

  contacts.first_where(seam => is_under_chain(game, seam))
    else return contacts.get(contacts.size / 2)
}

fn is_under_chain(game: Game, seam: Seam) -> Bool {
  held = game.chain else return false
  seam == Seam { a: held.from, b: held.to } or seam == Seam { a: held.to, b: held.from }
}

// Where the leaves would be if the ants hauled until they could go no further.
pub fn forecast(take game: Game) -> Branch {
  loop {
    game.play(:haul) catch _ { return game.branch }
  }
}

// The rules of play: stretching a chain, hauling on it, stitching, and letting go.
import ./branch { Branch, Seam, Snag, Spot, can_move, has_moved, is_stitched, side_stiffness }
import ./chain { Chain, spans }
import ./chamber { Chamber, is_chamber }
import ./hex { Cell, Direction, opposite }

// What the colony has, and how many cells its queen needs. A seam takes one silk.
pub data Colony { ants: Size, silk: Size, room: Size }

pub type Move = stretch(from: Spot, direction: Direction) | haul | stitch(Seam) | release

pub type Refusal =
  | chain_in_use
  | nothing_to_grip
  | one_side
  | too_few_ants(needed: Int)
  | no_chain
  | gap_closed
  | snagged(Snag)
  | no_silk
  | not_touching

// One notch of a haul: a leaf of the side that gives way, and the way that it goes.
pub data Pull { leaf: Size, direction: Direction }

pub type Game {
  pub readonly colony: Colony,
  pub readonly branch: Branch,
  pub readonly chain: Chain?,
  pub readonly hauls: Int,
}
  // The colony never uses more silk or more ants than it has.
  claim @branch.seams.size <= @colony.silk
  claim if @chain is some(held) {
    spans(@branch, held) and held.gap * 2 <= held.ants <= @colony.ants
  }
  // Without a chain, every leaf is where silk holds it.
  claim if @chain is none {
    every leaf in @branch.leaves { leaf.bend == leaf.held_bend }
  }

// Whenever the ants aren't holding a chain, each unstitched leaf is back where it grew.
pub proof fn loose_leaves_are_straight(game: Game) {
  require game.chain is none
  claim every i, leaf in game.branch.leaves {
    is_stitched(game.branch.seams, i) or leaf.bend == Cell {}
  }
}

pub fn Game.new(colony: Colony, take branch: Branch) -> Game {
  require branch.seams.is_empty()

  branch.spring_back()
  Game { colony, branch, chain: none, hauls: 0 }
}

pub fn Game.silk_left(self) -> Int { @colony.silk - @branch.seams.size }
pub fn Game.idle_ants(self) -> Int { @colony.ants - (@chain?.ants else 0) }

pub fn Game.play(edit self, move: Move) {
  // A move that's refused changes nothing, and only a haul adds to the score.
  claim if fails { identical(self, old self) }
  claim if succeeds {
    @hauls == old @hauls + if move is :haul { 1 } else { 0 }
  }

  claim @colony == old @colony

  // No move undoes a seam, or changes a leaf's shape or age.
  claim (old @branch.seams).is_prefix_of(@branch.seams)
  claim @branch.leaves.size == old @branch.leaves.size and every i, was in old @branch.leaves {
    @branch.leaves[i].spine == was.spine and @branch.leaves[i].age == was.age
  }

  match move {
    :stretch(from, direction) => @stretch(from, direction)
    :haul => @haul()
    :stitch(seam) => @stitch(seam)
    :release => @release()
  }
}

fn Game.stretch(edit self, from: Spot, direction: Direction) {
  claim identical(@branch, old @branch)

  if @chain is not none { fail Refusal.chain_in_use }
  stretched = chain.cast(@branch, from, direction) else fail Refusal.nothing_to_grip
  if stretched.ants > @colony.ants { fail Refusal.too_few_ants(stretched.ants) }
  @chain = stretched
}

// The less stiff side gives way. In a tie, it's the side that the chain starts from.
pub fn next_pull(branch: Branch, held: Chain) -> Pull {
  if branch.stiffness(held.from.leaf) <= branch.stiffness(held.to.leaf) {
    Pull { leaf: held.from.leaf, direction: held.direction }
  } else {
    Pull { leaf: held.to.leaf, direction: opposite(held.direction) }
  }
}

fn Game.haul(edit self) {
  claim match old @chain {
    none => fails
    some(held) => {
      before = old @branch
      (leaf, way) = if side_stiffness(before, held.from.leaf)
          <= side_stiffness(before, held.to.leaf) {
        (held.from.leaf, held.direction)
      } else {
        (held.to.leaf, opposite(held.direction))
      }

      succeeds == (held.gap > 0 and can_move(before, leaf, way))
        and (fails or has_moved(before, @branch, leaf, way))
    }
  }

  held = @chain else fail Refusal.no_chain
  if held.gap == 0 { fail Refusal.gap_closed }
  pull = next_pull(@branch, held)
  @branch.pull(pull.leaf, pull.direction) catch snag { fail Refusal.snagged(snag) }
  @chain = Chain { ..held, gap: held.gap - 1 }
  @hauls += 1
}

// The ants leave their chain to carry the larva, so stitching also lets go.
fn Game.stitch(edit self, seam: Seam) {
  claim succeeds == (old @silk_left() > 0 and old @branch.can_stitch(seam))
  claim if succeeds {
    @chain is none and @branch.seams == old @branch.seams + [seam]
  }

  if @silk_left() == 0 { fail Refusal.no_silk }
  if not @branch.can_stitch(seam) { fail Refusal.not_touching }
  @branch.stitch(seam)
  @chain = none
}

fn Game.release(edit self) {
  claim succeeds == (old @chain is not none) and @chain is none
  claim every i, was in old @branch.leaves { @branch.leaves[i].bend == was.held_bend }

  if @chain is none { fail Refusal.no_chain }
  @branch.spring_back()
  @chain = none
}

// The queen's chamber, if there's one for her. Walls that ants are still holding don't count.
pub fn Game.nest(self) -> Chamber? {
  claim if result is some(nest) {
    @chain is none and is_chamber(@branch.leaves, nest.cells) and nest.cells.size >= @colony.room
  }

  if @chain is not none { return none }
  found = try chamber.largest(@branch)
  if found.cells.size >= @colony.room { found } else { none }
}

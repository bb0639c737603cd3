// The rules of play: stretching a chain, hauling on it, stitching, and letting go.
import ./branch {
  Branch, Seam, Snag, Spot, can_move, has_moved, has_sprung_back, has_stitched, is_snagged_by,
  is_stitched, joins_two_sides, side_stiffness,
}
import ./chain { Chain, crosses_open_cells, is_lane, spans }
import ./chamber { Chamber, is_chamber }
import ./hex { Cell, Direction, opposite }

// What the colony has, and how many cells its queen needs. A seam takes one silk.
pub data Colony { ants: Size, silk: Size, room: Size }

// `haul_all` is one move however many notches it takes, and so one step to undo.
pub type Move = stretch(from: Spot, direction: Direction) | haul | haul_all | stitch(Seam) | release

pub type Refusal =
  | chain_in_use
  | nothing_to_grip
  | one_side
  | too_few_ants(needed: Int)
  | no_chain
  | gap_closed
  | snagged(Snag)
  | no_silk
  | not_touching
  // The page gives these three when it has no chain or seam to offer.
  | out_of_reach
  | nothing_touches
  | nothing_hauled_touches

// What a refusal says about the position is so.
pub spec fn is_true_of(reason: Refusal, game: Game) -> Bool {
  match reason {
    :chain_in_use => game.chain is not none
    // These are about the places that the player picked.
    :nothing_to_grip | :one_side | :not_touching => true
    :too_few_ants(needed) => needed > game.colony.ants
    :no_chain => game.chain is none
    :gap_closed => game.chain is some(held) and held.gap == 0
    :snagged(snag) => {
      held = game.chain else return false
      pull = softer_end(game.branch, held)
      is_snagged_by(game.branch, pull.leaf, pull.direction, snag)
    }
    :no_silk => game.branch.seams.size == game.colony.silk
    :out_of_reach => every lane: Chain {
      not is_lane(game.branch, lane) or lane.ants > game.colony.ants
    }
    :nothing_touches => every seam: Seam { not joins_two_sides(game.branch, seam) }
    :nothing_hauled_touches => game.chain is not none and every seam: Seam {
      if joins_two_sides(game.branch, seam) {
        every end in [seam.a, seam.b] {
          game.branch.leaves[end.leaf].bend == game.branch.leaves[end.leaf].held_bend
        }
      }
    }
  }
}

// One notch of a haul: a leaf of the side that gives way, and the way that it goes.
pub data Pull { leaf: Size, direction: Direction }

pub type Game {
  pub readonly colony: Colony,
  pub readonly branch: Branch,
  pub readonly chain: Chain?,
  pub readonly hauls: Int,
}
  // The colony never uses more silk or more ants than it has.
  claim @branch.seams.size <= @colony.silk
  claim if @chain is some(held) {
    spans(@branch, held) and held.gap * 2 <= held.ants <= @colony.ants
  }
  // However far it's hauled, a chain never passes through a leaf.
  claim if @chain is some(held) { crosses_open_cells(@branch, held) }
  // Without a chain, every leaf is where silk holds it.
  claim if @chain is none {
    every leaf in @branch.leaves { leaf.bend == leaf.held_bend }
  }

// Whenever the ants aren't holding a chain, each unstitched leaf is back where it grew.
pub proof fn loose_leaves_are_straight(game: Game) {
  require game.chain is none
  claim every i, leaf in game.branch.leaves {
    is_stitched(game.branch.seams, i) or leaf.bend == Cell {}
  }
}

pub fn Game.new(colony: Colony, take branch: Branch) -> Game {
  require branch.seams.is_empty()
  claim result.colony == colony and result.chain is none and result.hauls == 0
  claim has_sprung_back(old branch, result.branch)

  branch.spring_back()
  Game { colony, branch, chain: none, hauls: 0 }
}

pub fn Game.silk_left(self) -> Int { @colony.silk - @branch.seams.size }
pub fn Game.idle_ants(self) -> Int { @colony.ants - (@chain?.ants else 0) }

pub fn Game.play(edit self, move: Move) {
  claim terminates
  claim succeeds == is_allowed(old self, move)
  claim if succeeds { has_played(old self, self, move) }
  claim if fails reason { is_true_of(reason, old self) }

  // A move that's refused changes nothing, and only hauling adds to the score: one for each notch.
  claim if fails { identical(self, old self) }
  claim if succeeds {
    @hauls
      == old @hauls + match move {
        :haul => 1
        :haul_all => ((old @chain)?.gap else 0) - (@chain?.gap else 0)
        else => 0
      }
  }

  claim @colony == old @colony

  // No move undoes a seam, or changes a leaf's shape or age.
  claim (old @branch.seams).is_prefix_of(@branch.seams)
  claim @branch.leaves.size == old @branch.leaves.size and every i, was in old @branch.leaves {
    @branch.leaves[i].spine == was.spine and @branch.leaves[i].age == was.age
  }

  match move {
    :stretch(from, direction) => @stretch(from, direction)
    :haul => @haul()
    :haul_all => @haul_all()
    :stitch(seam) => @stitch(seam)
    :release => @release()
  }
}

// Haul all is refused just when Haul would be, and for the same reason.
pub proof fn haul_all_is_refused_as_haul_is(game: Game) {
  claim refusal_to(game, :haul_all) == refusal_to(game, :haul)
}

spec fn refusal_to(game: Game, move: Move) -> Refusal? {
  var next = game
  next.play(move) catch reason { return reason }
  none
}

// Just when a move is accepted.
pub spec fn is_allowed(game: Game, move: Move) -> Bool {
  match move {
    :stretch(from, direction) => game.chain is none and any lane: Chain {
      is_lane(game.branch, lane)
        and lane.from == from
        and lane.direction == direction
        and lane.ants <= game.colony.ants
    }
    :haul | :haul_all => {
      held = game.chain else return false
      pull = softer_end(game.branch, held)
      held.gap > 0 and can_move(game.branch, pull.leaf, pull.direction)
    }
    :stitch(seam) =>
      game.branch.seams.size < game.colony.silk and joins_two_sides(game.branch, seam)
    :release => game.chain is not none
  }
}

// What an accepted move does to the leaves and the chain.
spec fn has_played(before: Game, after: Game, move: Move) -> Bool {
  match move {
    :stretch(from, direction) => {
      held = after.chain else return false
      identical(after.branch, before.branch)
        and is_lane(before.branch, held)
        and held.from == from
        and held.direction == direction
    }
    :haul => {
      held = before.chain else return false
      pull = softer_end(before.branch, held)
      has_moved(before.branch, after.branch, pull.leaf, pull.direction)
        and held.gap > 0
        and after.chain == Chain { ..held, gap: held.gap - 1 }
    }
    :haul_all => after == hauled_until_refused(before)
      and has_only_hauled(before, after)
      and not is_allowed(after, :haul)
    :stitch(seam) => has_stitched(before.branch, after.branch, seam) and after.chain is none
    :release => has_sprung_back(before.branch, after.branch) and after.chain is none
  }
}

// The game that pressing Haul again and again would leave.
spec fn hauled_until_refused(game: Game) -> Game {
  decreases game.chain?.gap else 0

  next = hauled_once(game) else return game
  hauled_until_refused(next)
}

fn hauled_once(take game: Game) -> Game? {
  game.haul() catch _ { return none }
  game
}

// The same chain is held, shorter by a notch for each haul that's counted, and nothing is stitched.
spec fn has_only_hauled(before: Game, after: Game) -> Bool {
  held = before.chain else return false
  now = after.chain else return false
  now == Chain { ..held, gap: now.gap }
    and now.gap < held.gap
    and after.hauls == before.hauls + held.gap - now.gap
    and after.branch.seams == before.branch.seams
}

spec fn softer_end(branch: Branch, held: Chain) -> Pull {
  if side_stiffness(branch, held.to.leaf) < side_stiffness(branch, held.from.leaf) {
    Pull { leaf: held.to.leaf, direction: opposite(held.direction) }
  } else {
    Pull { leaf: held.from.leaf, direction: held.direction }
  }
}

fn Game.stretch(edit self, from: Spot, direction: Direction) {
  if @chain is not none { fail Refusal.chain_in_use }
  stretched = chain.cast(@branch, from, direction) else fail Refusal.nothing_to_grip
  if stretched.ants > @colony.ants { fail Refusal.too_few_ants(stretched.ants) }
  @chain = stretched
}

// The less stiff side gives way. In a tie, it's the side that the chain starts from.
pub fn next_pull(branch: Branch, held: Chain) -> Pull {
  claim result == softer_end(branch, held)

  if branch.stiffness(held.from.leaf) <= branch.stiffness(held.to.leaf) {
    Pull { leaf: held.from.leaf, direction: held.direction }
  } else {
    Pull { leaf: held.to.leaf, direction: opposite(held.direction) }
  }
}

fn Game.haul(edit self) {
  held = @chain else fail Refusal.no_chain
  if held.gap == 0 { fail Refusal.gap_closed }
  pull = next_pull(@branch, held)
  @branch.pull(pull.leaf, pull.direction) catch snag { fail Refusal.snagged(snag) }
  proof chain.hauling_keeps_it_open(old @branch, @branch, held, pull.leaf, pull.direction)
  @chain = Chain { ..held, gap: held.gap - 1 }
  @hauls += 1
}

// Only the first notch can be refused. A later one that can't be made is just where the ants stop.
fn Game.haul_all(edit self) {
  @haul()
  loop {
    invariant hauled_until_refused(self) == hauled_until_refused(old self)
    invariant has_only_hauled(old self, self)
    decreases @chain?.gap else 0

    @haul() catch _ { return }
  }
}

// The ants leave their chain to carry the larva, so stitching also lets go.
fn Game.stitch(edit self, seam: Seam) {
  if @silk_left() == 0 { fail Refusal.no_silk }
  if not @branch.can_stitch(seam) { fail Refusal.not_touching }
  @branch.stitch(seam)
  @chain = none
}

fn Game.release(edit self) {
  if @chain is none { fail Refusal.no_chain }
  @branch.spring_back()
  @chain = none
}

// The queen's chamber, if there's one for her. Walls that ants are still holding don't count.
pub fn Game.nest(self) -> Chamber? {
  claim if result is some(nest) {
    @chain is none and is_chamber(@branch.leaves, nest.cells) and nest.cells.size >= @colony.room
  }

  // If there's room for her anywhere, she moves in.
  claim every cells: List<Cell> {
    if @chain is none and is_chamber(@branch.leaves, cells) and cells.size >= @colony.room {
      result is some(nest) and nest.cells.size >= cells.size
    }
  }

  if @chain is not none { return none }
  found = try chamber.largest(@branch)
  if found.cells.size >= @colony.room { found } else { none }
}

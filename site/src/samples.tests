// Levels and moves for the tests to play.
import ./branch { Seam, Spot }
import ./choices
import ./game { Game, Move }
import ./hex { Cell, Direction }
import ./level { Level }
import ./levels
import ./survey
import ./wild
import ./wild_name { Scale, WildName }

pub const first_seam = named("First Seam")
pub const three_walls = named("Three Walls")
pub const soft_and_stiff = named("Soft and Stiff")
pub const all_together = named("All Together")
pub const the_anchor = named("The Anchor")
pub const odd_one_out = named("Odd One Out")
pub const tug_of_war = named("Tug of War")
pub const royal_chamber = named("The Royal Chamber")

fn named(name: Str) -> Level {
  levels.all.first_where(level => level.name == name) else panic("there's no such level")
}

// Numbers 1 to 100 of a size.
pub fn first_hundred(scale: Scale) -> List<Level> {
  List.filled_by(100, i => wild.grow(WildName { scale, number: i + 1 }))
}

// The 15, and a wild branch of each size.
pub fn some_levels() -> List<Level> {
  levels.all + Scale.all.map(scale => wild.grow(WildName { scale, number: 1 }))
}

// Every cell that a leaf can reach, for tests of more levels than the model has time for.
// survey.tests checks that the two find the same cells.
pub fn surveyed_cells(level: Level) -> Set<Cell> {
  found = survey.of(level.leaves, level.colony, 100_000) else panic("there are too many positions")
  Set.of(found.cells)
}

fn random_spot(game: Game) -> Spot {
  leaf = Random.below(game.branch.leaves.size)
  Spot { leaf, part: Random.below(game.branch.leaves[leaf].spine.size) }
}

// Most moves that are wholly random get refused, so some are drawn from those on offer.
pub fn random_move(game: Game) -> Move {
  (chains, seams) = (choices.chains(game), choices.seams(game))
  match Random.below(12) {
    0 => :release
    1 => :stitch(Seam { a: random_spot(game), b: random_spot(game) })
    2 | 3 => :stretch(random_spot(game), Direction.all[Random.below(6)])
    4 if not seams.is_empty() => :stitch(seams[Random.below(seams.size)])
    5 | 6 if not chains.is_empty() => {
      picked = chains[Random.below(chains.size)]
      :stretch(picked.from, picked.direction)
    }
    7 => :haul_all
    else => :haul
  }
}

// Makes the move, if it's allowed.
pub fn is_accepted(edit game: Game, move: Move) -> Bool {
  game.play(move) catch _ { return false }
  true
}

// A player for the tests, who reads hints and makes moves with the pointer.
import test_tabs { BrowserTab }
import ./chain
import ./choices
import ./game { Game, Move }
import ./helpers { click_at, drag, hint, open_level }
import ./level { Level }
import ./point { center_of }
import ./solver
import ./wild
import ./wild_name { WildName }

pub fn steps_of(hint: Str) -> List<Text> {
  sentence = hint.strip_prefix("Hint: ")?.strip_suffix(".") else panic("that isn't a hint")
  sentence.split_text(", then ").map(step => Text(step))
}

// The player has only the step's words, and takes the first chain or seam that fits them.
pub fn moves_for(game: Game, step: Str) -> List<Move> {
  match step.words().list() {
    ["let", "go"] => [:release]
    ["stretch", "a", "chain", "from", from, way, "to", to] => {
      named = chain.all_from(game.branch, leaf_named(from)).first_where(lane => {
        lane.direction.name == way
          and lane.to.leaf == leaf_named(to)
          and lane.ants <= game.colony.ants
      })

      lane = named else panic("there's no chain for: {step}")
      [:stretch(lane.from, lane.direction)]
    }
    ["haul", "once"] => [:haul]
    ["haul", "twice"] => [:haul, :haul]
    ["haul", count, "times"] => List.filled(count.to_int() else 0, Move.haul)
    ["stitch", a, "to", b] => {
      named = choices.seams(game)
        .first_where(seam => seam.a.leaf == leaf_named(a) and seam.b.leaf == leaf_named(b))
      [:stitch(named else panic("there's no seam for: {step}"))]
    }
    else => panic("a player wouldn't understand: {step}")
  }
}

fn leaf_named(letter: Str) -> Size { "ABCDEF".bytes.find(letter[0]) else panic("no such leaf") }

// Makes the move on the page, and in `game`, which says where the page's leaves are.
fn act_out(tab: BrowserTab, level: Level, edit game: Game, move: Move) {
  before = copy game.branch
  game.play(move) catch _ { panic("the move was refused") }
  match move {
    :stretch(from, _) =>
      drag(tab, level, before.cell_of(from), before.cell_of(game.chain?.to else from))
    :haul => tab.click("Haul")
    :haul_all => panic("the solver and the hints haul a notch at a time")
    :release => tab.click("Let go")
    :stitch(seam) => {
      (a, b) = (center_of(before.cell_of(seam.a)), center_of(before.cell_of(seam.b)))
      click_at(tab, level, a.toward(b, 0.5))
    }
  }
}

// Opens one of the 15, and makes the solver's moves.
pub fn play_through(level: Level) -> BrowserTab {
  tab = open_level(level)
  var game = level.start()
  :solved(moves) = solver.solve(game) else panic("the level can't be solved")
  for move in moves { act_out(tab, level, edit game, move) }
  tab
}

// Follows the hints from a wild branch's start to its nest, or only as far as the first seam.
// Returns the most leaves that one haul moved.
pub fn follow_hints(tab: BrowserTab, name: WildName, stops_at_seam: Bool = false) -> Int {
  level = wild.grow(name)
  var game = level.start(), most_moved = 0
  while game.nest() is none {
    tab.click("Hint")
    for step in steps_of(hint(tab)) {
      for move in moves_for(game, step) {
        leaves = copy game.branch.leaves
        act_out(tab, level, edit game, move)
        if move == :haul {
          most_moved = max(most_moved, game.branch.leaves.count(leaf => not leaves.has(leaf)))
        }
      }
    }

    if stops_at_seam { break }
  }

  most_moved
}

// Finds a way to a nest in the fewest hauls. The search goes a step at a time, so that a page can
// keep drawing while it runs.
import ./choices
import ./game { Game, Move }
import ./hex { Cell }

pub type Outcome = solved(List<Move>) | hopeless

// A game, and the moves that led to it.
data Line { game: Game, moves: List<Move> }

// Each leaf's bend, and the first leaf of its side. Nothing else affects what can happen next.
type Position = List<(Cell, Size?)>

pub type Search { waiting: Heap<Line>, seen: Set<Position> }

pub fn Search.new(game: Game) -> Search {
  var search = Search { waiting: Heap(), seen: Set() }
  start = Line { game, moves: [] }
  if game.chain is none {
    search.wait(start)
  } else {
    search.follow_chain(start)
    if start.then(:release) is some(released) { search.wait(released) }
  }

  search
}

// Looks at one more position. Returns none if the search has to go on.
pub fn Search.step(edit self) -> Outcome? {
  line = @next_unseen() else return :hopeless
  if line.game.nest() is not none { return :solved(line.moves) }
  if line.game.silk_left() == 0 { return none }

  @try_seams(line)
  for chain in choices.chains(line.game) {
    stretched = line.then(:stretch(chain.from, chain.direction)) else continue
    if stretched.then(:haul) is some(hauled) { @follow_chain(hauled) }
  }

  none
}

fn Search.next_unseen(edit self) -> Line? {
  loop {
    line = try @waiting.pop(is_shorter)
    if @seen.add(position(line.game)) { return line }
  }
}

pub fn solve(game: Game) -> Outcome {
  var search = Search(game)
  loop {
    if search.step() is some(outcome) { return outcome }
  }
}

// Hauls as far as the chain will go, and tries each seam on the way.
fn Search.follow_chain(edit self, take line: Line) {
  loop {
    @try_seams(line)
    line = line.then(:haul) else return
  }
}

fn Search.try_seams(edit self, line: Line) {
  for seam in choices.seams(line.game) {
    if line.then(:stitch(seam)) is some(stitched) { @wait(stitched) }
  }
}

fn Search.wait(edit self, take line: Line) { @waiting.push(line, is_shorter) }

fn is_shorter(a: Line, b: Line) -> Bool {
  (a.game.hauls, a.moves.size) < (b.game.hauls, b.moves.size)
}

// The line after one more move, unless that's refused.
fn Line.then(self, move: Move) -> Line? {
  var game = copy @game
  game.play(move) catch _ { return none }
  Line { game, moves: copy @moves + [move] }
}

fn position(game: Game) -> Position {
  sides = game.branch.sides
  List.filled_by(sides.size, i => (game.branch.leaves[i].bend, sides.find(sides[i])))
}

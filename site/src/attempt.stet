// A game, with the moves that led to it from its start. Each move is one step to undo.
import ./game { Game, Move, is_true_of }

// `games` has the start, and then the game that each move left.
pub type Attempt { games: List<Game>, pub readonly moves: List<Move> }
  claim @games.size == @moves.size + 1
  // Every position in it is one that the rules have reached.
  claim every i, move in @moves {
    if outcome(@games[i], move) returns next { next == @games[i + 1] }
  }
  // These follow from that, and show why a refusal of a chain that replaces another is true.
  claim every game in @games { game.colony == @games[0].colony }
  claim every i, move in @moves {
    move is not :stretch(_, _) or @games[i + 1].chain is not none
  }

// This is none if the move is refused, or if the queen has already moved in.
fn outcome(game: Game, move: Move) -> Game? {
  if game.nest() is not none { return none }
  played(game, move) catch _ { return none }
}

fn played(take game: Game, move: Move) -> Game {
  game.play(move)
  game
}

pub fn Attempt.new(start: Game) -> Attempt { Attempt { games: [start], moves: [] } }

// Returns none unless every one of the moves can be made.
pub fn Attempt.replay(start: Game, moves: [Move]) -> Attempt? {
  claim if result is some(found) { found.start() == start and found.moves == moves }

  // Any attempt comes back from its moves, with every position that it went through.
  claim every left: Attempt {
    if left.start() == start and left.moves == moves { result == left }
  }

  var games: List<Game> = [start]
  for i, move in moves {
    invariant every left: Attempt {
      if left.start() == start and left.moves == moves { games.is_prefix_of(left.games) }
    }

    games.push(try outcome(games[i], move))
  }

  Attempt { games, moves }
}

pub fn Attempt.start(self) -> read Game { @games[0] }
pub fn Attempt.game(self) -> read Game { @games[@moves.size] }

// A chain that was let go before any haul leaves steps to undo, but the game as it started.
pub fn Attempt.has_begun(self) -> Bool { @game() != @start() }

// The game as this many presses of Undo would leave it.
pub fn Attempt.earlier(self, undos: Size) -> read Game { @games[@moves.size - undos] }

// For each seam, latest first, the presses of Undo that just take it out.
pub fn Attempt.undos_to_seams(self) -> List<Size> {
  claim every undos in result { 1 <= undos <= @moves.size }
  claim every undos in 1..=@moves.size {
    result.has(undos) == (@moves[@moves.size - undos] is :stitch(_))
  }

  var found = List<Size>()
  for undos in 1..=@moves.size {
    if @moves[@moves.size - undos] is :stitch(_) { found.push(undos) }
  }

  found
}

// The game as the move would leave it.
pub fn Attempt.after(self, move: Move) -> Game {
  played(@games[@moves.size - if @replaces_chain(move) { 1 } else { 0 }], move)
}

// A chain that hasn't moved anything makes way for a new one, and the two are one step to undo.
fn Attempt.replaces_chain(self, move: Move) -> Bool {
  move is :stretch(_, _) and @moves.last() is some(:stretch(_, _))
}

pub fn Attempt.play(edit self, move: Move) {
  proved require @game().nest() is none
  claim @start() == old @start()
  claim if succeeds { @moves.last() == move }
  claim if fails reason { is_true_of(reason, @game()) and identical(self, old self) }

  next = @after(move)
  if @replaces_chain(move) { @undo() }
  @games.push(next)
  @moves.push(move)
}

pub fn Attempt.undo(edit self) {
  require not @moves.is_empty()
  claim @games == (old @games)[..old @moves.size]

  _ = @games.pop()
  _ = @moves.pop()
}

// One Undo takes back one Haul all, no more and no less: the game and its steps are as they were.
pub proof fn undo_takes_back_haul_all(attempt: Attempt) {
  require attempt.game().nest() is none
  claim if made_and_undone(attempt, :haul_all) is some(undone) { undone == attempt }
}

// This is none if the move is refused.
spec fn made_and_undone(attempt: Attempt, move: Move) -> Attempt? {
  var next = attempt
  next.play(move) catch _ { return none }
  next.undo()
  next
}

// Searches that try every move on the model. They give the right answers for the solver, the hints
// and the survey, and use none of those.
import ./game { Game, Move }
import ./hex { Cell }
import ./level { Level }
import ./model { Layout, Model, model_of }
import ./samples { is_accepted, random_move }

data Visit { model: Model, hauls: Int }

// Visits each layout once: first all that take no hauls, then those that take one, and so on. So
// each comes with the fewest hauls that lead to it.
fn search(start: Model, may_haul_stitched: Bool = true, ends_at_nest: Bool = false) -> List<Visit> {
  moves = start.all_moves()
  var seen = Set<Layout>(), waiting: List<Model> = [start], hauls = 0, visits = List<Visit>()
  while not waiting.is_empty() {
    var hauled = List<Model>()
    while waiting.pop() is some(model) {
      if not seen.add(model.layout()) { continue }
      visits.push(Visit { model, hauls })
      if model.has_nest() {
        if ends_at_nest { return visits }
        continue
      }

      for move in moves {
        next = model.after(move) else continue
        if move != :haul {
          waiting.push(next)
        } else if may_haul_stitched or next.pieces.count(it => not model.pieces.has(it)) == 1 {
          hauled.push(next)
        }
      }
    }

    waiting = hauled
    hauls += 1
  }

  visits
}

// Returns none if no nest can be made.
pub fn fewest_hauls(start: Model) -> Int? {
  last = try search(start, ends_at_nest: true).last()
  if last.model.has_nest() { last.hauls } else { none }
}

// A position with no chain: each leaf's cells and the first leaf of its side, the size of the
// largest chamber, and the fewest hauls that lead to it.
pub data Stop { cells: List<List<(Int, Int)>>, sides: List<Size>, chamber: Int, hauls: Int }

// Every such position that a player can reach, or can reach without moving a stitched side.
pub fn every_stop(level: Level, may_haul_stitched: Bool = true) -> List<Stop> {
  visits = search(model_of(level), may_haul_stitched: may_haul_stitched)
  visits.filter(visit => visit.model.link is none).map(visit => stop_at(visit.model, visit.hauls))
}

fn stop_at(model: Model, hauls: Int) -> Stop {
  Stop {
    cells: model.pieces.map(piece => piece.cells),
    sides: List.filled_by(model.pieces.size, i => model.side(i).sorted()[0]),
    chamber: model.largest_room(),
    hauls,
  }
}

// A real game after some `moves`, with the model's answers about it. `hauls_left` is the fewest
// that would finish it, or none at a dead end. Taking back the last `undos` of the moves, and no
// fewer, would leave a nest to be made.
pub data Position { game: Game, hauls_left: Int?, moves: List<Move>, undos: Int }

// Each position of a few random games, as long as there's silk and no nest.
pub fn random_positions(level: Level, games: Int) -> List<Position> {
  var found = List<Position>()
  for _ in 0..games {
    var game = level.start(), model = model_of(level), moves = List<Move>(), undos = 0
    for _ in 0..40 {
      move = random_move(game)
      model = model.after(move) else continue
      expect is_accepted(edit game, move)
      if game.silk_left() == 0 or model.has_nest() { break }
      hauls_left = fewest_hauls(model)
      moves.push(move)
      undos = if hauls_left is none { undos + 1 } else { 0 }
      found.push(Position { game, hauls_left, moves, undos })
    }
  }

  found
}

// A move between two positions, which are given by their numbers.
data Step { from: Size, to: Size, hauls: Int }

// Every position that a player can reach, but for the hauls spent and just where the seams are.
pub fn every_position(level: Level) -> List<Position> {
  var models: List<Model> = [model_of(level)], games: List<Game> = [level.start()]
  var numbers = Map<Layout, Size>(), steps = List<Step>(), hauls_left = List<Int?>()
  var arrivals = List<(Size, Move)>()
  numbers[models[0].layout()] = 0
  moves = models[0].all_moves()
  while hauls_left.size < models.size {
    from = hauls_left.size
    hauls_left.push(if models[from].has_nest() { 0 } else { none })
    if hauls_left[from] == 0 { continue }
    for move in moves {
      next = models[from].after(move) else continue
      to = copy numbers.get_or_insert(next.layout(), models.size)
      steps.push(Step { from, to, hauls: if move == :haul { 1 } else { 0 } })
      if to < models.size { continue }
      var game = copy games[from]
      expect is_accepted(edit game, move)
      games.push(game)
      models.push(next)
      arrivals.push((from, move))
    }
  }

  work_back(edit hauls_left, steps)
  var found: List<Position> = [
    Position { game: games[0], hauls_left: hauls_left[0], moves: [], undos: 0 },
  ]
  for i, (from, move) in arrivals {
    found.push(Position {
      game: games[i + 1],
      hauls_left: hauls_left[i + 1],
      moves: copy found[from].moves + [move],
      undos: if hauls_left[i + 1] is none { found[from].undos + 1 } else { 0 },
    })
  }

  found
}

// Counts the hauls back from the nests, until no position's count can be bettered.
fn work_back(edit hauls_left: List<Int?>, steps: [Step]) {
  loop {
    before = copy hauls_left
    for step in steps {
      hauls = step.hauls + (hauls_left[step.to] else continue)
      hauls_left[step.from] = min(hauls, hauls_left[step.from] else hauls)
    }

    if hauls_left == before { return }
  }
}

// Every cell that a leaf can reach.
pub fn reachable_cells(level: Level) -> Set<Cell> {
  leaves = every_position(level).flat_map(position => position.game.branch.leaves)
  Set.of(leaves.flat_map(leaf => leaf.cells()))
}

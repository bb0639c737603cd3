// A slow, plain version of the rules and of the solver, which shares no code with the real ones.
// It keeps each leaf's cells, and finds a side by following its seams.
import ./branch { Seam, Spot }
import ./game { Game, Move, Refusal }
import ./hex { Cell, Direction }
import ./level { Level }
import ./samples { is_accepted, random_move }

pub type Place = (Int, Int)

pub data Piece { cells: List<Place>, grown_at: Place, stiffness: Int, reach: Int }
pub data Link { from: Spot, to: Spot, step: Place }

pub data Model {
  pieces: List<Piece>,
  before_chain: List<Piece>,
  link: Link? = none,
  seams: List<(Size, Size)> = [],
  ants: Int,
  silk: Int,
  room: Int,
}

pub fn model_of(level: Level) -> Model {
  pieces = level.leaves.map(leaf => {
    cells = leaf.spine.map(cell => (cell.q, cell.r))
    (stiffness, reach) = match leaf.age {
      :young => (1, 3)
      :grown => (2, 2)
      :old => (4, 1)
    }

    Piece { grown_at: cells[0], cells, stiffness, reach }
  })

  colony = level.colony
  Model { pieces, before_chain: pieces, ants: colony.ants, silk: colony.silk, room: colony.room }
}

fn distance(a: Place, b: Place) -> Int {
  (q, r) = (a.0 - b.0, a.1 - b.1)
  (q.abs() + r.abs() + (q + r).abs()) / 2
}

fn Piece.bend(self) -> Int { distance(@cells[0], @grown_at) }
fn Model.place(self, spot: Spot) -> Place { @pieces[spot.leaf].cells[spot.part] }

fn Model.side(self, leaf: Size) -> List<Size> {
  var side: List<Size> = [leaf]
  for _ in @seams {
    for (a, b) in @seams {
      if side.has(a) != side.has(b) {
        side.push(if side.has(a) { b } else { a })
      }
    }
  }

  side
}

pub fn Model.stiffness(self, leaf: Size) -> Int {
  @side(leaf).sum(i => @pieces[i].stiffness + @pieces[i].bend())
}

// Returns none if the move isn't allowed.
pub fn Model.after(self, move: Move) -> Model? {
  match move {
    :stretch(from, direction) => @stretched(from, (direction.q, direction.r))
    :haul => @hauled(try @link)
    :haul_all => {
      var model = try @after(:haul)
      while model.after(:haul) is some(next) { model = next }
      model
    }
    :stitch(seam) => @stitched(seam)
    :release => @link.map(_ => Model { ..self, pieces: @before_chain, link: none })
  }
}

fn Model.stretched(self, from: Spot, step: Place) -> Model? {
  if @link is not none { return none }
  (q, r) = @place(from)
  for gap in 0..=@ants / 2 {
    for leaf, piece in @pieces {
      part = piece.cells.find((q + step.0 * (gap + 1), r + step.1 * (gap + 1))) else continue
      if gap == 0 or @side(leaf).has(from.leaf) { return none }
      return Model {
        ..self,
        before_chain: @pieces,
        link: Link { from, to: Spot { leaf, part }, step },
      }
    }
  }

  none
}

fn Model.hauled(self, link: Link) -> Model? {
  is_far_end_softer = @stiffness(link.to.leaf) < @stiffness(link.from.leaf)
  (leaf, sign) = if is_far_end_softer { (link.to.leaf, -1) } else { (link.from.leaf, 1) }
  var pieces = @pieces
  for i in @side(leaf) {
    pieces[i].cells =
      pieces[i].cells.map(((q, r)) => (q + sign * link.step.0, r + sign * link.step.1))
  }

  cells = pieces.flat_map(piece => piece.cells)
  if Set.of(cells).size < cells.size or pieces.any(piece => piece.bend() > piece.reach) {
    return none
  }

  Model { ..self, pieces }
}

fn Model.stitched(self, seam: Seam) -> Model? {
  if @seams.size == @silk or distance(@place(seam.a), @place(seam.b)) != 1 { return none }
  if @side(seam.a.leaf).has(seam.b.leaf) { return none }
  var next = Model { ..self, seams: @seams + [(seam.a.leaf, seam.b.leaf)], link: none }
  for i in 0..@pieces.size {
    if @link is not none and not next.side(seam.a.leaf).has(i) { next.pieces[i] = @before_chain[i] }
  }

  next
}

// The size of the largest space that a flood from the outside leaves dry.
pub fn Model.largest_room(self) -> Int {
  walls = @pieces.flat_map(piece => piece.cells)
  edge = 1 + (walls.map(((q, r)) => max(q.abs(), r.abs())).max() else 0)
  width = 2 * edge + 1
  var is_open = List.filled(width * width, true)
  for (q, r) in walls { is_open[(r + edge) * width + q + edge] = false }

  _ = fill(edit is_open, width, 0)
  var most = 0
  while is_open.find(true) is some(start) { most = max(most, fill(edit is_open, width, start)) }
  most
}

// Closes a cell of a square grid and all that are connected to it, and counts them.
fn fill(edit is_open: List<Bool>, width: Int, start: Int) -> Int {
  var waiting: List<Place> = [(start % width, start / width)], count = 0
  while waiting.pop() is some((q, r)) {
    if not (0 <= q < width and 0 <= r < width and is_open[r * width + q]) { continue }
    is_open[r * width + q] = false
    count += 1
    waiting.extend([(q + 1, r), (q - 1, r), (q, r + 1), (q, r - 1), (q + 1, r - 1), (q - 1, r + 1)])
  }

  count
}

pub fn Model.has_nest(self) -> Bool { @link is none and @largest_room() >= @room }

// Every move that names places on the leaves, whether or not it's allowed. Haul all is left out,
// since it goes only where single hauls do, at the same cost.
fn Model.all_moves(self) -> List<Move> {
  var spots = List<Spot>(), moves: List<Move> = [:haul, :release]
  for leaf, piece in @pieces {
    for part in 0..piece.cells.size { spots.push(Spot { leaf, part }) }
  }

  for i, a in spots {
    for direction in Direction.all { moves.push(:stretch(a, direction)) }
    for b in spots[..i] { moves.push(:stitch(Seam { a, b })) }
  }

  moves
}

// All that sets one game apart from another, but for the hauls and just where the seams are.
type Layout = (List<(Place, List<Size>)>, Link?, List<Place>)

fn Model.layout(self) -> Layout {
  (
    List.filled_by(@pieces.size, i => (@pieces[i].cells[0], @side(i).sorted())),
    @link,
    if @link is none { [] } else { @before_chain.map(piece => piece.cells[0]) },
  )
}

// Tries every move in every position: first all that take no hauls, then those that take one, and
// so on. Returns none if no nest can be made.
pub fn Model.fewest_hauls(self) -> Int? {
  moves = @all_moves()
  var seen = Set<Layout>(), waiting: List<Model> = [self], hauls = 0
  while not waiting.is_empty() {
    var hauled = List<Model>()
    while waiting.pop() is some(model) {
      if not seen.add(model.layout()) { continue }
      if model.has_nest() { return hauls }
      for move in moves {
        next = model.after(move) else continue
        if move == :haul { hauled.push(next) } else { waiting.push(next) }
      }
    }

    waiting = hauled
    hauls += 1
  }

  none
}

// A position that a player has wandered into, and the fewest hauls that would finish it. `moves`
// led to it, and taking back the last `undos` of them, and no fewer, would leave a nest to be made.
pub data Detour { game: Game, hauls_left: Int?, moves: List<Move>, undos: Int }

// Each position of a few random games, as long as there's silk and no nest.
pub fn detours(level: Level, games: Int) -> List<Detour> {
  var found = List<Detour>()
  for _ in 0..games {
    var game = level.start(), model = model_of(level), moves = List<Move>(), undos = 0
    for _ in 0..40 {
      move = random_move(game)
      model = model.after(move) else continue
      expect is_accepted(edit game, move)
      if game.silk_left() == 0 or model.has_nest() { break }
      hauls_left = model.fewest_hauls()
      moves.push(move)
      undos = if hauls_left is none { undos + 1 } else { 0 }
      found.push(Detour { game, hauls_left, moves, undos })
    }
  }

  found
}

// A move between two positions, which are given by their numbers.
data Step { from: Size, to: Size, hauls: Int }

// Every position that a player can reach, but for the hauls spent and just where the seams are.
pub fn every_position(level: Level) -> List<Detour> {
  var models: List<Model> = [model_of(level)], games: List<Game> = [level.start()]
  var numbers = Map<Layout, Size>(), steps = List<Step>(), hauls_left = List<Int?>()
  var arrivals = List<(Size, Move)>()
  numbers[models[0].layout()] = 0
  moves = models[0].all_moves()
  while hauls_left.size < models.size {
    from = hauls_left.size
    hauls_left.push(if models[from].has_nest() { 0 } else { none })
    if hauls_left[from] == 0 { continue }
    for move in moves {
      next = models[from].after(move) else continue
      to = copy numbers.get_or_insert(next.layout(), models.size)
      steps.push(Step { from, to, hauls: if move == :haul { 1 } else { 0 } })
      if to < models.size { continue }
      var game = copy games[from]
      expect is_accepted(edit game, move)
      games.push(game)
      models.push(next)
      arrivals.push((from, move))
    }
  }

  work_back(edit hauls_left, steps)
  var found: List<Detour> = [
    Detour { game: games[0], hauls_left: hauls_left[0], moves: [], undos: 0 },
  ]
  for i, (from, move) in arrivals {
    found.push(Detour {
      game: games[i + 1],
      hauls_left: hauls_left[i + 1],
      moves: copy found[from].moves + [move],
      undos: if hauls_left[i + 1] is none { found[from].undos + 1 } else { 0 },
    })
  }

  found
}

// Counts the hauls back from the nests, until no position's count can be bettered.
fn work_back(edit hauls_left: List<Int?>, steps: [Step]) {
  loop {
    before = copy hauls_left
    for step in steps {
      hauls = step.hauls + (hauls_left[step.to] else continue)
      hauls_left[step.from] = min(hauls, hauls_left[step.from] else hauls)
    }

    if hauls_left == before { return }
  }
}

// Every cell that a leaf can reach.
pub fn reachable_cells(level: Level) -> Set<Cell> {
  leaves = every_position(level).flat_map(position => position.game.branch.leaves)
  Set.of(leaves.flat_map(leaf => leaf.cells()))
}

// A position with no chain: each leaf's cells and the first leaf of its side, the size of the
// largest chamber, and the fewest hauls that lead to it.
pub data Stop { cells: List<List<(Int, Int)>>, sides: List<Size>, chamber: Int, hauls: Int }

// Every such position that a player can reach, or can reach without moving a stitched side.
pub fn every_stop(level: Level, may_haul_stitched: Bool = true) -> List<Stop> {
  var seen = Set<Layout>(), waiting: List<Model> = [model_of(level)], hauls = 0
  var stops = List<Stop>()
  moves = waiting[0].all_moves()
  while not waiting.is_empty() {
    var hauled = List<Model>()
    while waiting.pop() is some(model) {
      if not seen.add(model.layout()) { continue }
      if model.link is none { stops.push(model.stop(hauls)) }
      if model.has_nest() { continue }
      for move in moves {
        next = model.after(move) else continue
        if move != :haul {
          waiting.push(next)
        } else if may_haul_stitched or next.pieces.count(it => not model.pieces.has(it)) == 1 {
          hauled.push(next)
        }
      }
    }

    waiting = hauled
    hauls += 1
  }

  stops
}

fn Model.stop(self, hauls: Int) -> Stop {
  Stop {
    cells: @pieces.map(piece => piece.cells),
    sides: List.filled_by(@pieces.size, i => @side(i).sorted()[0]),
    chamber: @largest_room(),
    hauls,
  }
}

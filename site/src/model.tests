// A slow, plain version of the rules, which shares no code with the real ones. It keeps each leaf's
// cells, and finds a side by following its seams.
import ./branch { Seam, Spot }
import ./game { Move }
import ./hex { Direction }
import ./level { Level }

pub type Place = (Int, Int)

pub data Piece { cells: List<Place>, grown_at: Place, stiffness: Int, reach: Int }
pub data Link { from: Spot, to: Spot, step: Place }

pub data Model {
  pieces: List<Piece>,
  before_chain: List<Piece>,
  link: Link? = none,
  seams: List<(Size, Size)> = [],
  ants: Int,
  silk: Int,
  room: Int,
}

pub fn model_of(level: Level) -> Model {
  pieces = level.leaves.map(leaf => {
    cells = leaf.spine.map(cell => (cell.q, cell.r))
    (stiffness, reach) = match leaf.age {
      :young => (1, 3)
      :grown => (2, 2)
      :old => (4, 1)
    }

    Piece { grown_at: cells[0], cells, stiffness, reach }
  })

  colony = level.colony
  Model { pieces, before_chain: pieces, ants: colony.ants, silk: colony.silk, room: colony.room }
}

fn distance(a: Place, b: Place) -> Int {
  (q, r) = (a.0 - b.0, a.1 - b.1)
  (q.abs() + r.abs() + (q + r).abs()) / 2
}

fn Piece.bend(self) -> Int { distance(@cells[0], @grown_at) }
fn Model.place(self, spot: Spot) -> Place { @pieces[spot.leaf].cells[spot.part] }

pub fn Model.side(self, leaf: Size) -> List<Size> {
  var side: List<Size> = [leaf]
  for _ in @seams {
    for (a, b) in @seams {
      if side.has(a) != side.has(b) {
        side.push(if side.has(a) { b } else { a })
      }
    }
  }

  side
}

pub fn Model.stiffness(self, leaf: Size) -> Int {
  @side(leaf).sum(i => @pieces[i].stiffness + @pieces[i].bend())
}

// Returns none if the move isn't allowed.
pub fn Model.after(self, move: Move) -> Model? {
  match move {
    :stretch(from, direction) => @stretched(from, (direction.q, direction.r))
    :haul => @hauled(try @link)
    :haul_all => {
      var model = try @after(:haul)
      while model.after(:haul) is some(next) { model = next }
      model
    }
    :stitch(seam) => @stitched(seam)
    :release => @link.map(_ => Model { ..self, pieces: @before_chain, link: none })
  }
}

fn Model.stretched(self, from: Spot, step: Place) -> Model? {
  if @link is not none { return none }
  (q, r) = @place(from)
  for gap in 0..=@ants / 2 {
    for leaf, piece in @pieces {
      part = piece.cells.find((q + step.0 * (gap + 1), r + step.1 * (gap + 1))) else continue
      if gap == 0 or @side(leaf).has(from.leaf) { return none }
      return Model {
        ..self,
        before_chain: @pieces,
        link: Link { from, to: Spot { leaf, part }, step },
      }
    }
  }

  none
}

fn Model.hauled(self, link: Link) -> Model? {
  is_far_end_softer = @stiffness(link.to.leaf) < @stiffness(link.from.leaf)
  (leaf, sign) = if is_far_end_softer { (link.to.leaf, -1) } else { (link.from.leaf, 1) }
  var pieces = @pieces
  for i in @side(leaf) {
    pieces[i].cells =
      pieces[i].cells.map(((q, r)) => (q + sign * link.step.0, r + sign * link.step.1))
  }

  cells = pieces.flat_map(piece => piece.cells)
  if Set.of(cells).size < cells.size or pieces.any(piece => piece.bend() > piece.reach) {
    return none
  }

  Model { ..self, pieces }
}

fn Model.stitched(self, seam: Seam) -> Model? {
  if @seams.size == @silk or distance(@place(seam.a), @place(seam.b)) != 1 { return none }
  if @side(seam.a.leaf).has(seam.b.leaf) { return none }
  var next = Model { ..self, seams: @seams + [(seam.a.leaf, seam.b.leaf)], link: none }
  for i in 0..@pieces.size {
    if @link is not none and not next.side(seam.a.leaf).has(i) { next.pieces[i] = @before_chain[i] }
  }

  next
}

// The size of the largest space that a flood from the outside leaves dry.
pub fn Model.largest_room(self) -> Int {
  walls = @pieces.flat_map(piece => piece.cells)
  edge = 1 + (walls.map(((q, r)) => max(q.abs(), r.abs())).max() else 0)
  width = 2 * edge + 1
  var is_open = List.filled(width * width, true)
  for (q, r) in walls { is_open[(r + edge) * width + q + edge] = false }

  _ = fill(edit is_open, width, 0)
  var most = 0
  while is_open.find(true) is some(start) { most = max(most, fill(edit is_open, width, start)) }
  most
}

// Closes a cell of a square grid and all that are connected to it, and counts them.
fn fill(edit is_open: List<Bool>, width: Int, start: Int) -> Int {
  var waiting: List<Place> = [(start % width, start / width)], count = 0
  while waiting.pop() is some((q, r)) {
    if not (0 <= q < width and 0 <= r < width and is_open[r * width + q]) { continue }
    is_open[r * width + q] = false
    count += 1
    waiting.extend([(q + 1, r), (q - 1, r), (q, r + 1), (q, r - 1), (q + 1, r - 1), (q - 1, r + 1)])
  }

  count
}

pub fn Model.has_nest(self) -> Bool { @link is none and @largest_room() >= @room }

// Every move that names places on the leaves, whether or not it's allowed. Haul all is left out,
// since it goes only where single hauls do, at the same cost.
pub fn Model.all_moves(self) -> List<Move> {
  var spots = List<Spot>(), moves: List<Move> = [:haul, :release]
  for leaf, piece in @pieces {
    for part in 0..piece.cells.size { spots.push(Spot { leaf, part }) }
  }

  for i, a in spots {
    for direction in Direction.all { moves.push(:stretch(a, direction)) }
    for b in spots[..i] { moves.push(:stitch(Seam { a, b })) }
  }

  moves
}

// All that sets one game apart from another, but for the hauls and just where the seams are.
pub type Layout = (List<(Place, List<Size>)>, Link?, List<Place>)

pub fn Model.layout(self) -> Layout {
  (
    List.filled_by(@pieces.size, i => (@pieces[i].cells[0], @side(i).sorted())),
    @link,
    if @link is none { [] } else { @before_chain.map(piece => piece.cells[0]) },
  )
}

// A slow, plain version of the rules, which shares no code with the real ones, and a test that the
// two agree. It keeps each leaf's cells, and finds a side by following its seams.
import ./branch { Seam, Spot }
import ./choices
import ./game { Game, Move }
import ./hex { Direction }
import ./level { Level }
import ./levels

type Place = (Int, Int)

data Piece { cells: List<Place>, grown_at: Place, stiffness: Int, reach: Int }
data Link { from: Spot, to: Spot, step: Place }

data Model {
  pieces: List<Piece>,
  before_chain: List<Piece>,
  link: Link? = none,
  seams: List<(Size, Size)> = [],
  ants: Int,
  silk: Int,
}

fn model_of(level: Level) -> Model {
  pieces = level.leaves.map(leaf => {
    cells = leaf.spine.map(cell => (cell.q, cell.r))
    (stiffness, reach) = match leaf.age {
      :young => (1, 3)
      :grown => (2, 2)
      :old => (4, 1)
    }

    Piece { grown_at: cells[0], cells, stiffness, reach }
  })

  Model { pieces, before_chain: pieces, ants: level.colony.ants, silk: level.colony.silk }
}

fn distance(a: Place, b: Place) -> Int {
  (q, r) = (a.0 - b.0, a.1 - b.1)
  (q.abs() + r.abs() + (q + r).abs()) / 2
}

fn Piece.bend(self) -> Int { distance(@cells[0], @grown_at) }
fn Model.place(self, spot: Spot) -> Place { @pieces[spot.leaf].cells[spot.part] }

fn Model.side(self, leaf: Size) -> List<Size> {
  var side: List<Size> = [leaf]
  for _ in @seams {
    for (a, b) in @seams {
      if side.has(a) != side.has(b) {
        side.push(if side.has(a) { b } else { a })
      }
    }
  }

  side
}

fn Model.stiffness(self, leaf: Size) -> Int {
  @side(leaf).sum(i => @pieces[i].stiffness + @pieces[i].bend())
}

// Returns none if the move isn't allowed.
fn Model.after(self, move: Move) -> Model? {
  match move {
    :stretch(from, direction) => @stretched(from, (direction.q, direction.r))
    :haul => @hauled(try @link)
    :stitch(seam) => @stitched(seam)
    :release => @link.map(_ => Model { ..self, pieces: @before_chain, link: none })
  }
}

fn Model.stretched(self, from: Spot, step: Place) -> Model? {
  if @link is not none { return none }
  (q, r) = @place(from)
  for gap in 0..=@ants / 2 {
    for leaf, piece in @pieces {
      part = piece.cells.find((q + step.0 * (gap + 1), r + step.1 * (gap + 1))) else continue
      if gap == 0 or @side(leaf).has(from.leaf) { return none }
      return Model {
        ..self,
        before_chain: @pieces,
        link: Link { from, to: Spot { leaf, part }, step },
      }
    }
  }

  none
}

fn Model.hauled(self, link: Link) -> Model? {
  is_far_end_softer = @stiffness(link.to.leaf) < @stiffness(link.from.leaf)
  (leaf, sign) = if is_far_end_softer { (link.to.leaf, -1) } else { (link.from.leaf, 1) }
  var pieces = @pieces
  for i in @side(leaf) {
    pieces[i].cells =
      pieces[i].cells.map(((q, r)) => (q + sign * link.step.0, r + sign * link.step.1))
  }

  cells = pieces.flat_map(piece => piece.cells)
  if Set.of(cells).size < cells.size or pieces.any(piece => piece.bend() > piece.reach) {
    return none
  }

  Model { ..self, pieces }
}

fn Model.stitched(self, seam: Seam) -> Model? {
  if @seams.size == @silk or distance(@place(seam.a), @place(seam.b)) != 1 { return none }
  if @side(seam.a.leaf).has(seam.b.leaf) { return none }
  var next = Model { ..self, seams: @seams + [(seam.a.leaf, seam.b.leaf)], link: none }
  for i in 0..@pieces.size {
    if @link is not none and not next.side(seam.a.leaf).has(i) { next.pieces[i] = @before_chain[i] }
  }

  next
}

fn random_spot(game: Game) -> Spot {
  leaf = Random.below(game.branch.leaves.size)
  Spot { leaf, part: Random.below(game.branch.leaves[leaf].spine.size) }
}

// Most moves that are wholly random get refused, so some are drawn from those on offer.
fn random_move(game: Game) -> Move {
  (chains, seams) = (choices.chains(game), choices.seams(game))
  match Random.below(12) {
    0 => :release
    1 => :stitch(Seam { a: random_spot(game), b: random_spot(game) })
    2 | 3 => :stretch(random_spot(game), Direction.all[Random.below(6)])
    4 if not seams.is_empty() => :stitch(seams[Random.below(seams.size)])
    5 | 6 if not chains.is_empty() => {
      picked = chains[Random.below(chains.size)]
      :stretch(picked.from, picked.direction)
    }
    else => :haul
  }
}

fn is_accepted(edit game: Game, move: Move) -> Bool {
  game.play(move) catch _ { return false }
  true
}

test "random games go as the model says" {
  set_time_limit(120s)
  level = levels.all[each(0..levels.all.size)]
  var hauls = 0
  for _ in 0..40 {
    var game = level.start(), model = model_of(level)
    for _ in 0..80 {
      move = random_move(game)
      expected = model.after(move)
      expect is_accepted(edit game, move) == (expected is not none)
      model = expected else continue
      for i, leaf in game.branch.leaves {
        expect leaf.cells().map(cell => (cell.q, cell.r)) == model.pieces[i].cells
        expect game.branch.stiffness(i) == model.stiffness(i)
      }
    }

    hauls += game.hauls
  }

  expect hauls > 100
}

// Maps all that a player can do with some leaves. Growing a wild branch tries many sets of leaves,
// and the solver is too slow for that, so this plays by the same rules on a board of plain numbers.
import ./game { Colony }
import ./hex { Cell, Direction }
import ./leaf { Age, Leaf }

// A position with no chain. `chamber` is the cells in its largest one. `hauls` is the fewest that
// lead here, and `loose_hauls` the fewest that do so without ever moving a stitched side.
pub data Rest {
  bends: List<Cell>,
  sides: List<Size>,
  seams: Size,
  chamber: Int = 0,
  hauls: Int,
  loose_hauls: Int?,
}

// `cells` has each one that a leaf can ever cover.
pub data Survey { rests: List<Rest>, cells: List<Cell> }

// What a survey can take. No leaf may grow more than `farthest_leaf` notches from the origin.
const most_leaves = 6
const most_ants = 8
const farthest_leaf = 8

const longest_reach: Int = Age.all.map(age => age.reach).max() else 0
const farthest_hauled = farthest_leaf + longest_reach

// The board is a square of cells, row after row, with the origin in its middle. From the farthest
// that a leaf can be hauled, it has room for the widest gap and for the cell beyond that.
const middle = farthest_hauled + most_ants / 2 + 1
const width = 2 * middle + 1
const steps: List<Int> = Direction.all.map(way => way.q + way.r * width)

const is_beyond_leaves: List<Bool> =
  List.filled_by(width * width, square => cell_at(square).notches() > farthest_hauled)

// What a square holds, if it isn't a leaf's number.
const open = -1

fn square_of(cell: Cell) -> Int { cell.q + middle + (cell.r + middle) * width }

fn cell_at(square: Int) -> Cell {
  Cell { q: square % width - middle, r: square / width - middle }
}

type Surveyor {
  leaves: [Leaf],
  colony: Colony,
  // The squares that each leaf covers on the board, and its bend there.
  squares: List<List<Int>>,
  bends: List<Cell>,
  board: List<Int> = List.filled(width * width, open),
  was_covered: List<Bool> = List.filled(width * width, false),
  // The floods so far, and the last of them to reach each square.
  floods: Int = 0,
  last_flood: List<Int> = List.filled(width * width, 0),
  rests: List<Rest> = [],
  numbers: Map<Int, Size> = Map(),
}

// Returns none if there are more than `most_rests` positions.
pub fn of(leaves: [Leaf], colony: Colony, most_rests: Size) -> Survey? {
  require leaves.size <= most_leaves and colony.ants <= most_ants
  require leaves.all(leaf => leaf.spine.all(cell => cell.notches() <= farthest_leaf))

  bends = leaves.map(_ => Cell {})
  squares = leaves.map(leaf => leaf.spine.map(square_of))
  var surveyor = Surveyor { leaves, colony, squares, bends }
  sides: List<Size> = List.filled_by(leaves.size, i => i)
  surveyor.rests.push(Rest { bends, sides, seams: 0, hauls: 0, loose_hauls: 0 })

  // Each way out of a position adds a seam, so all the ways into one are known before its turn.
  var done = 0
  while done < surveyor.rests.size {
    if surveyor.rests.size > most_rests { return none }
    surveyor.visit(done)
    done += 1
  }

  var cells = List<Cell>()
  for square, was_covered in surveyor.was_covered {
    if was_covered { cells.push(cell_at(square)) }
  }

  Survey { rests: surveyor.rests, cells }
}

fn Surveyor.visit(edit self, number: Size) {
  rest = copy @rests[number]
  @lay(rest.bends)
  chamber = @largest_chamber()
  @rests[number].chamber = chamber
  if chamber >= @colony.room { return }

  @try_seams(rest, 0, false)
  for (from, to, way) in @chains(rest.sides) {
    var hauls = 0, has_hauled_stitched = false
    loop {
      is_far_end_softer = @stiffness(rest.sides, to) < @stiffness(rest.sides, from)
      (side, toward) = if is_far_end_softer { (to, hex.opposite(way)) } else { (from, way) }
      if not @can_pull(rest.sides, side, toward) { break }
      @pull(rest.sides, side, toward)
      hauls += 1
      if rest.sides.count(other => other == side) > 1 { has_hauled_stitched = true }
      @try_seams(rest, hauls, has_hauled_stitched)
    }

    if hauls > 0 { @lay(rest.bends) }
  }
}

// Puts each leaf on the board with its bend.
fn Surveyor.lay(edit self, bends: [Cell]) {
  for leaf in 0..bends.size { @shift(leaf, bends[leaf]) }
  @paint()
}

fn Surveyor.shift(edit self, leaf: Size, bend: Cell) {
  distance = square_of(bend) - square_of(@bends[leaf])
  @bends[leaf] = bend
  for part in 0..@squares[leaf].size {
    @board[@squares[leaf][part]] = open
    @squares[leaf][part] += distance
  }
}

fn Surveyor.paint(edit self) {
  for leaf, squares in @squares {
    for square in squares {
      @board[square] = leaf
      @was_covered[square] = true
    }
  }
}

// The two sides and the direction of each chain that there are ants for.
fn Surveyor.chains(self, sides: [Size]) -> List<(Size, Size, Direction)> {
  var found = List<(Size, Size, Direction)>()
  for leaf, squares in @squares {
    for way in Direction.all {
      step = steps[Int(way)]
      for square in squares {
        for gap in 0..=@colony.ants / 2 {
          other = @board[square + step * (gap + 1)]
          if other == open { continue }
          lane = (sides[leaf], sides[other], way)
          if gap > 0 and lane.0 != lane.1 and not found.has(lane) { found.push(lane) }
          break
        }
      }
    }
  }

  found
}

fn Surveyor.stiffness(self, sides: [Size], side: Size) -> Int {
  var total = 0
  for i, leaf in @leaves {
    if sides[i] == side { total += leaf.age.stiffness + @bends[i].notches() }
  }

  total
}

fn Surveyor.can_pull(self, sides: [Size], side: Size, way: Direction) -> Bool {
  for i, leaf in @leaves {
    if sides[i] != side { continue }
    if @bends[i].step(way).notches() > leaf.age.reach { return false }
    for square in @squares[i] {
      other = @board[square + steps[Int(way)]]
      if other != open and sides[other] != side { return false }
    }
  }

  true
}

fn Surveyor.pull(edit self, sides: [Size], side: Size, way: Direction) {
  for leaf in 0..sides.size {
    if sides[leaf] == side { @shift(leaf, @bends[leaf].step(way)) }
  }

  @paint()
}

// Notes where each seam would lead. After a haul, only one that holds a hauled leaf is of any use.
fn Surveyor.try_seams(edit self, from: Rest, hauls: Int, has_hauled_stitched: Bool) {
  if from.seams == @colony.silk { return }
  loose_hauls = if has_hauled_stitched { none } else { from.loose_hauls.map(n => n + hauls) }
  for leaf, side in from.sides {
    if hauls > 0 and @bends[leaf] == from.bends[leaf] { continue }
    var tried = 1 << side
    for part in 0..@squares[leaf].size {
      for step in steps {
        other = @board[@squares[leaf][part] + step]
        if other == open or (tried >> from.sides[other]) & 1 == 1 { continue }
        tried |= 1 << from.sides[other]
        @stitch(from, side, from.sides[other], from.hauls + hauls, loose_hauls)
      }
    }
  }
}

// A side goes by the number of its first leaf, so that each position has just one key.
fn Surveyor.stitch(edit self, from: Rest, a: Size, b: Size, hauls: Int, loose_hauls: Int?) {
  (kept, merged) = (min(a, b), max(a, b))
  var key = 0
  for i, side in from.sides {
    is_held = side == a or side == b
    bend = if is_held { @bends[i] } else { from.bends[i] }
    key = key_with(key, bend, if is_held { kept } else { side })
  }

  number = @numbers.get(key) else {
    sides: List<Size> = from.sides.map(side => if side == merged { kept } else { side })
    bends =
      List.filled_by(sides.size, i => if sides[i] == kept { @bends[i] } else { from.bends[i] })
    @numbers[key] = @rests.size
    @rests.push(Rest { bends, sides, seams: from.seams + 1, hauls, loose_hauls })
    return
  }

  edit known = @rests[number]
  known.hauls = min(known.hauls, hauls)
  if loose_hauls is some(count) { known.loose_hauls = min(count, known.loose_hauls else count) }
}

// A bend's q or r is anywhere from `-longest_reach` to `longest_reach`.
const bend_values = 2 * longest_reach + 1

// Adds a leaf to a position's key, as three digits: its bend's q, its bend's r and its side. Each
// digit's base is the number of values that it can have, so no two positions share a key.
fn key_with(key: Int, bend: Cell, side: Size) -> Int {
  (q, r) = (bend.q + longest_reach, bend.r + longest_reach)
  ((key * bend_values + q) * bend_values + r) * most_leaves + side
}

// A chamber's first square has leaves to its west, northwest and northeast.
fn Surveyor.largest_chamber(edit self) -> Int {
  var largest = 0
  for leaf in 0..@squares.size {
    for part in 0..@squares[leaf].size {
      first = @squares[leaf][part] + 1
      if @board[first] != open or @board[first - width] == open { continue }
      if @board[first - width + 1] != open { largest = max(largest, @flood(first) else 0) }
    }
  }

  largest
}

// The size of the chamber whose first square this is, if there is one. A space that's open to the
// outside leads to an earlier square, or to one beyond any leaf.
fn Surveyor.flood(edit self, first: Int) -> Int? {
  @floods += 1
  @last_flood[first] = @floods
  var waiting: List<Int> = [first], size = 0
  while waiting.pop() is some(square) {
    size += 1
    for step in steps {
      next = square + step
      if @board[next] != open or @last_flood[next] == @floods { continue }
      if next < first or is_beyond_leaves[next] { return none }
      @last_flood[next] = @floods
      waiting.push(next)
    }
  }

  size
}

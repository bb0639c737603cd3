// Proposes leaves for a wild branch. It cuts a closed wall into pieces, and draws them apart.
import random { Rng }
import ./hex { Cell, Direction }
import ./leaf { Age, Leaf }

// A cell of a wall, and the way on from it, in sixths of a turn clockwise from the east.
data Brick { cell: Cell, turn: Int }

fn way(turn: Int) -> Direction { Direction.all[turn.floor_mod(6)] }

// The most edges along which leaves touch at the start. Any that lie side by side look crowded, and
// their stitch mark hides a badge.
const most_contacts = 1

const ages: List<Age> = [:young, :young, :young, :grown, :grown, :grown, :old]

// Returns none if this try comes to nothing.
pub fn leaves(count: Size, edit rng: Rng) -> List<Leaf>? {
  wall = try wall_of(2 * count + rng.between(3, 7), edit rng)
  var found = List<Leaf>(), contacts = 0
  for piece in cut(wall, count, edit rng) {
    leaf = try place(piece, found, most_contacts - contacts, edit rng)
    contacts += edges_shared(leaf, found)
    found.push(leaf)
  }

  for i in 0..count {
    others = (found[..i] + found[i + 1..]).flat_map(leaf => leaf.spine)
    if not has_room_for_stem(found[i].spine, others) { found[i].spine.reverse() }
    if not has_room_for_stem(found[i].spine, others) { return none }
  }

  found
}

// A wall with six straight sides, round the origin.
fn wall_of(length: Int, edit rng: Rng) -> List<Brick>? {
  (a, b) = (rng.between(1, 4), rng.between(1, 4))
  (c, skew) = (length / 2 - a - b, length % 2)
  sides = [a, b, c, a + skew, b - skew, c + skew]
  if not sides.all(side => 1 <= side <= 4) { return none }

  var wall = List<Brick>(), cell = Cell {}
  first_turn = rng.below(6)
  for i, side in sides {
    for _ in 0..side {
      wall.push(Brick { cell, turn: first_turn + i })
      cell = cell.step(way(first_turn + i))
    }
  }

  (q, r) = (wall.sum(brick => brick.cell.q), wall.sum(brick => brick.cell.r))
  middle = Cell { q: (q + length / 2).floor_div(length), r: (r + length / 2).floor_div(length) }
  wall.map(brick => Brick { ..brick, cell: brick.cell.minus(middle) })
}

// Pieces of two to four cells.
fn cut(wall: [Brick], count: Size, edit rng: Rng) -> List<List<Brick>> {
  require 2 * count <= wall.size <= 4 * count

  var lengths = List.filled(count, 2)
  while lengths.sum() < wall.size {
    at = rng.below(count)
    if lengths[at] < 4 { lengths[at] += 1 }
  }

  first = rng.below(wall.size)
  List.filled_by(count, piece => {
    start = first + lengths[..piece].sum()
    List.filled_by(lengths[piece], i => wall[(start + i) % wall.size])
  })
}

// Tries a few leaves for this piece, until one is near the middle and clear of the others.
fn place(piece: [Brick], others: [Leaf], contacts_left: Int, edit rng: Rng) -> Leaf? {
  for _ in 0..6 {
    leaf = leaf_from(piece, edit rng)
    if leaf.spine.any(cell => cell.r.abs() > 4 or dot(cell, cell) > 48) { continue }
    if others.any(other => leaf.spine.any(cell => other.covers(cell))) { continue }
    if edges_shared(leaf, others) <= contacts_left { return leaf }
  }

  none
}

fn edges_shared(leaf: Leaf, others: [Leaf]) -> Int {
  others.sum(other => other.spine.sum(cell => leaf.spine.count(own => own.touches(cell))))
}

// A leaf of three or four cells, that its stem could bend back into this piece of wall.
fn leaf_from(piece: [Brick], edit rng: Rng) -> Leaf {
  var spine = piece.map(brick => brick.cell)

  // A short piece grows on at either end, straight or away from the chamber.
  var back = piece[0].turn + 3, ahead = piece[piece.size - 2].turn
  for _ in piece.size..max(piece.size, rng.between(3, 4)) {
    if rng.below(2) == 0 {
      back += rng.below(2)
      spine.insert(0, spine[0].step(way(back)))
    } else {
      ahead -= rng.below(2)
      spine.push(spine[spine.size - 1].step(way(ahead)))
    }
  }

  age = ages[rng.below(ages.size)]
  var shift = Cell {}
  for _ in 0..min(age.reach, rng.between(1, 3)) {
    shift = shift.step(way(piece[(piece.size - 1) / 2].turn - rng.between(1, 2)))
  }

  if rng.below(2) == 0 { spine.reverse() }
  Leaf { age, spine: spine.map(cell => cell.plus(shift)) }
}

// A stem leaves the back of its leaf, and curves out to the bough.
fn has_room_for_stem(spine: [Cell], others: [Cell]) -> Bool {
  back = spine[0].minus(spine[1])
  behind = spine[0].plus(back)
  not others.any(cell => lies_beyond(cell, behind) or lies_beyond(cell, behind.plus(back)))
}

// Whether the cell is on or beside the way straight out from the origin, at the place or past it.
fn lies_beyond(cell: Cell, place: Cell) -> Bool {
  aside = cell.q * place.r - cell.r * place.q
  dot(cell, place) >= dot(place, place) and 4 * aside * aside < dot(place, place)
}

// Twice the dot product, where a cell is one wide.
fn dot(a: Cell, b: Cell) -> Int { a.q * (2 * b.q + b.r) + a.r * (2 * b.r + b.q) }

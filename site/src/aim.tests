import ./game { Colony }
import ./hex { Cell }
import ./leaf { Leaf }

// Two leaves that lie east to west, with a row between them.
fn two_rows() -> Game {
  leaves = [Leaf(:young, 0, 0, [:east, :east]), Leaf(:young, -1, 2, [:east, :east])]
  Game(Colony { ants: 2, silk: 1, room: 1 }, Branch.of(leaves) else panic("the leaves overlap"))
}

fn at(q: Int, r: Int) -> Point { center_of(Cell { q, r }) + Point { x: 8.0, y: -9.0 } }

test "the slant of a drag picks between two directions" {
  expect between(two_rows(), at(1, 0), at(1, 2))?.chain?.direction == :southeast
  expect between(two_rows(), at(1, 0), at(-1, 2))?.chain?.direction == :southwest
  expect between(two_rows(), at(1, 2), at(1, 0))?.chain?.direction == :northwest
}

test "a drag has to start on a leaf, and end on another" {
  expect between(two_rows(), at(1, 1), at(1, 2)) is none
  for end in [at(2, 0), at(1, 1)] {
    expect between(two_rows(), at(0, 0), end) is some(aim)
      and aim.target is none
      and aim.chain is none
  }
}

test "a chain that there are ants for wins over a nearer one that there aren't" {
  // The gap is two cells in the top row, and one in the next.
  leaves = [Leaf(:young, 0, 0, [:southeast]), Leaf(:young, 3, 0, [:southwest])]
  (ants, gap): (Size, Size) = each((2, 1), (4, 2))
  game = Game(Colony { ants, silk: 1, room: 1 }, Branch.of(leaves) else panic("the leaves overlap"))
  expect between(game, at(0, 0), at(3, 0))?.chain?.gap == gap
}

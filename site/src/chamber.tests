fn branch_of(leaves: [Leaf]) -> Branch { Branch.of(leaves) else panic("the leaves overlap") }

fn room_in(branch: Branch) -> Int { largest(branch)?.cells.size else 0 }

test "two curved leaves enclose a cell only while they touch" {
  var branch =
    branch_of([Leaf(:young, -1, 0, [:northeast, :east]), Leaf(:young, 1, 0, [:southwest, :west])])

  expect largest(branch) == Chamber { cells: [Cell {}] }
  branch.pull(1, :east)
  expect largest(branch) is none
}

test "a bare branch has no chamber" { expect largest(branch_of([])) is none }

// A slow model, which floods in from the outside and then measures what's left.
fn plain_room(walls: [Cell]) -> Int {
  var open = List<Cell>()
  for q in -4..=4 {
    for r in -4..=4 {
      if not walls.has(Cell { q, r }) { open.push(Cell { q, r }) }
    }
  }

  _ = take_space(edit open)
  var most = 0
  while not open.is_empty() { most = max(most, take_space(edit open)) }
  most
}

// Removes the first cell and all that are connected to it, and counts them.
fn take_space(edit open: List<Cell>) -> Int {
  var waiting: List<Cell> = [open.remove(0)], count = 0
  while waiting.pop() is some(cell) {
    count += 1
    for (q, r) in [(1, 0), (-1, 0), (0, 1), (0, -1), (1, -1), (-1, 1)] {
      at = open.find(Cell { q: cell.q + q, r: cell.r + r }) else continue
      waiting.push(open.swap_remove(at))
    }
  }

  count
}

test "the largest chamber is the one that a flood from outside leaves dry" {
  var with_chambers = 0
  for _ in 0..150 {
    var walls = List<Cell>()
    for i in 0..49 {
      if Random.below(100) < 58 { walls.push(Cell { q: i % 7 - 3, r: i / 7 - 3 }) }
    }

    room = room_in(branch_of(walls.map(wall => Leaf(:young, wall.q, wall.r, []))))
    expect room == plain_room(walls)
    if room > 1 { with_chambers += 1 }
  }

  expect with_chambers > 20
}

test "a straight walk of n steps is n notches long" (way: Direction, count: u8) {
  expect Cell {}.step(way, count: count).notches() == count
}

test "a walk round a corner takes the short way back" {
  expect Cell {}.step(:east).step(:southeast).notches() == 2
  expect Cell {}.step(:east).step(:southwest).notches() == 1
}

test "a cell touches six others" {
  var touched = 0
  for q in -3..=3 {
    for r in -3..=3 {
      if Cell { q: 1, r: -1 }.touches(Cell { q, r }) { touched += 1 }
    }
  }

  expect touched == 6
}

import ./game { Colony, Move }
import ./hex { Direction }
import ./leaf { Age, Leaf }
import ./words

fn game_of(leaves: [Leaf]) -> Game {
  Game(Colony { ants: 8, silk: 3, room: 9 }, Branch.of(leaves) else panic("the leaves overlap"))
}

fn spot(leaf: Size, part: Size) -> Spot { Spot { leaf, part } }

test "of two like chains, the shorter is offered, whichever is found first" {
  // The gap is three cells in the top row, and two in the next.
  far = each(Leaf(:old, 4, 0, [:southwest]), Leaf(:old, 3, 1, [:northeast]))
  game = game_of([Leaf(:young, 0, 0, [:southeast]), far])
  expect chains(game).map(held => (words.chain_name(held), held.gap))
    == [("from A east to B", 2), ("from B west to A", 2)]
}

test "after a haul, the seam that closes the chain comes first, and idle ones are left out" {
  // A touches B all along, and B comes to touch C, which is hauled toward D.
  var game = game_of([
    Leaf(:old, 2, -2, []),
    Leaf(:old, 2, -1, []),
    Leaf(:young, 0, 0, []),
    Leaf(:old, 2, 0, []),
  ])

  expect seams(game).map(words.seam_name) == ["A to B", "B to D"]
  for move in [Move.stretch(spot(2, 0), :east), :haul] { game.play(move) }
  expect seams(game).map(words.seam_name) == ["C to D", "B to C"]
}

test "a seam goes where the chain has closed, or else in the middle" {
  growth = [Direction.southeast, :southeast]
  expect seams(game_of([Leaf(:young, 0, 0, growth), Leaf(:old, 1, 0, growth)]))
    == [Seam { a: spot(0, 1), b: spot(1, 1) }]

  var game = game_of([Leaf(:young, 0, 0, growth), Leaf(:old, 2, 0, growth)])
  game.play(each(Move.stretch(spot(0, 2), :east), :stretch(spot(1, 2), :west)))
  game.play(:haul)
  expect seams(game) == [Seam { a: spot(0, 2), b: spot(1, 2) }]
}

test "a forecast goes as far as the gap or the stems allow" {
  (age, expected) = each((Age.young, [2, 3]), (Age.old, [1, 4]))
  var game = game_of([Leaf(age, 0, 0, []), Leaf(age, 5, 0, [])])
  expect forecast(game) == game.branch
  game.play(:stretch(spot(0, 0), :east))
  expect forecast(game).leaves.map(leaf => leaf.cells()[0].q) == expected
}

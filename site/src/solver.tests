import ./branch { Branch, Spot }
import ./game { Colony }
import ./leaf { Leaf }

// Two curved leaves, which enclose one cell when they've come two notches together.
fn clam(ants: Size = 4, silk: Size = 1, room: Size = 1) -> Game {
  leaves = [Leaf(:young, -1, 0, [:northeast, :east]), Leaf(:young, 1, 2, [:southwest, :west])]
  Game(Colony { ants, silk, room }, Branch.of(leaves) else panic("the leaves overlap"))
}

fn hauls_to_finish(take game: Game) -> Int? {
  :solved(moves) = solve(game) else return none
  for move in moves {
    game.play(move) catch e { panic("the solver's move was refused") }
  }

  expect game.nest() is not none
  game.hauls
}

test "a solution can be played, and makes a nest" { expect hauls_to_finish(clam()) == 2 }

test "a game is hopeless without enough ants, silk or room" {
  expect solve(each(clam(ants: 2), clam(silk: 0), clam(room: 2))) == :hopeless
}

test "a search can begin in the middle of a haul" {
  var game = clam()
  game.play(:stretch(Spot { leaf: 0, part: 0 }, :southeast))
  game.play(:haul)
  expect hauls_to_finish(game) == 2
}

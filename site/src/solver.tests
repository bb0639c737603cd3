import ./branch { Branch, Spot }
import ./game { Colony }
import ./leaf { Leaf }
import ./levels
import ./model_search { every_position, random_positions }

// Two curved leaves, which enclose one cell when they've come two notches together.
fn clam(ants: Size = 4, silk: Size = 1, room: Size = 1) -> Game {
  leaves = [Leaf(:young, -1, 0, [:northeast, :east]), Leaf(:young, 1, 2, [:southwest, :west])]
  Game(Colony { ants, silk, room }, Branch.of(leaves) else panic("the leaves overlap"))
}

fn hauls_to_finish(take game: Game) -> Int? {
  :solved(moves) = solve(game) else return none
  for move in moves {
    game.play(move) catch e { panic("the solver's move was refused") }
  }

  expect game.nest() is not none
  game.hauls
}

test "a solution can be played, and makes a nest" { expect hauls_to_finish(clam()) == 2 }

test "a game is hopeless without enough ants, silk or room" {
  expect solve(each(clam(ants: 2), clam(silk: 0), clam(room: 2))) == :hopeless
}

test "a search can begin in the middle of a haul" {
  var game = clam()
  game.play(:stretch(Spot { leaf: 0, part: 0 }, :southeast))
  game.play(:haul)
  expect hauls_to_finish(game) == 2
}

// `hauls_left` is the model's answer, which is none if no nest can be made.
fn check_answer(game: Game, hauls_left: Int?) {
  expect hauls_to_finish(copy game) == hauls_left.map(left => game.hauls + left)
}

test "off the best route, the solver agrees with a search of every move" {
  set_time_limit(300s)
  positions = levels.all.flat_map(level => random_positions(level, 4))
  for position in positions { check_answer(position.game, position.hauls_left) }
  expect positions.count(position => position.hauls_left is not none) > 100
  expect positions.count(position => position.hauls_left is none) > 20
}

test "from every position of every level, the solver finds the fewest hauls" {
  set_time_limit(300s)
  level = levels.all[each(0..levels.all.size)]
  positions = every_position(level)
  expect positions[0].hauls_left == level.par
  for position in positions { check_answer(position.game, position.hauls_left) }
}

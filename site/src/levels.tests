import ./chamber
import ./model { model_of }
import ./model_search { fewest_hauls }
import ./solver

test "each level can be finished in its par, and in no fewer hauls" {
  level = all[each(0..all.size)]
  var game = level.start()
  expect chamber.largest(game.branch) is none
  :solved(moves) = solver.solve(game) else panic("{level.name} can't be solved")
  for move in moves { game.play(move) }
  expect game.nest() is not none and game.hauls == level.par
}

test "each level's par is the fewest hauls that any moves can do it in" {
  set_time_limit(300s)
  level = all[each(0..all.size)]
  expect fewest_hauls(model_of(level)) == level.par
}

test "no colony has the ants for a gap that's wider than a chain can be cast" {
  expect all.all(level => level.colony.ants / 2 <= 12)
}

test "no two levels share a name, which is what a score is saved under" {
  expect Set.of(all.map(level => level.name)).size == all.size
}

test "stars go by hauls over par" {
  expect all[0].par == 3
  expect [3, 4, 5, 6, 40].map(hauls => all[0].stars(hauls)) == [3, 2, 2, 1, 1]
}

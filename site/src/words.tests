import ./branch { Spot }
import ./game { Colony }
import ./leaf { Leaf }
import ./levels

test "a chamber that's too small is measured against the queen" {
  var game = Game(Colony { ants: 6, silk: 1, room: 5 }, levels.all[0].start().branch)
  base = Spot { leaf: 0, part: 0 }
  game.play(:stretch(base, :east))
  for _ in 0..3 { game.play(:haul) }
  game.play(:stitch(Seam { a: base, b: Spot { leaf: 1, part: 3 } }))
  expect situation(game).contains("the chamber has only 2 of the 5 cells that the queen needs")
  expect side_name(game.branch, 1) == "A+B"
}

test "a player isn't told to stretch a chain if none would reach" {
  colony = Colony { ants: 0, silk: 1, room: 2 }
  expect situation(Game(colony, levels.all[0].start().branch)).ends_with("Undo, or restart.")
  expect situation(Game(colony, levels.all[1].start().branch))
    .ends_with("there are edges to stitch.")
}

test "a side that gives way is named by all of its leaves" {
  leaves = [Leaf(:young, 0, 0, []), Leaf(:young, 1, 0, []), Leaf(:old, 3, 0, [])]
  var game = Game(Colony { ants: 2, silk: 2, room: 1 }, Branch.of(leaves) else panic("overlap"))
  game.play(:stitch(choices.seams(game)[0]))
  game.play(:stretch(Spot { leaf: 2, part: 0 }, :west))
  expect situation(game)
    == "The chain runs from C west to B. A+B gives way next, with stiffness 2 against 4."
}

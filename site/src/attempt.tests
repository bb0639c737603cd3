import ./choices
import ./levels
import ./samples { is_accepted, random_move }

test "Undo goes back through each game that was shown, but for a chain that another replaced" {
  start = levels.all[each(0..levels.all.size)].start()
  var attempt = Attempt(start), game = start, earlier = List<Game>()
  for _ in 0..200 {
    if game.nest() is not none or (Random.below(8) == 0 and not earlier.is_empty()) {
      attempt.undo()
      game = earlier.pop() else panic("a level starts finished")
    }

    move = random_move(game)
    var next = game
    replaces = move is :stretch(_, _) and game.chain is not none and not choices.has_hauled(game)
    if replaces { next.play(:release) }
    if is_accepted(edit next, move) {
      attempt.play(move)
      if not replaces { earlier.push(game) }
      game = next
    } else {
      expect attempt.play(move) fails _
    }

    expect attempt.games == earlier + [game]
  }

  expect Attempt.replay(start, attempt.moves) == attempt
}

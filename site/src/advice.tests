import ./branch { Spot }
import ./levels
import ./model_search { every_position, random_positions }
import ./player { moves_for, steps_of }
import ./samples { some_levels }

fn advice_on(attempt: Attempt) -> Advice {
  var scouts = Scouts(attempt)
  loop {
    if scouts.step() is some(found) { return found }
  }
}

fn advice_for(game: Game) -> Advice { advice_on(Attempt(game)) }

test "a hint for a new chain comes with its arrow" {
  hint = advice_for(levels.all[0].start())
  expect hint.text
    == "Hint: stretch a chain from A east to B, then haul 3 times, then stitch A to B."
  expect hint.chain?.from == Spot { leaf: 0, part: 0 } and hint.chain?.direction == :east
}

test "a hint says to let go of a wrong chain, and has no arrow until the leaves are back" {
  var game = levels.all[1].start()
  game.play(:stretch(Spot { leaf: 0, part: 2 }, :northwest))
  text = "Hint: let go, then stretch a chain from A west to B, then haul twice, then stitch A to B."
  expect advice_for(game).text == text and advice_for(game).chain?.direction == :west
  game.play(:haul)
  expect advice_for(game) == Advice { text, chain: none }
}

// An arrow goes with each hint for a new chain, unless the leaves have to spring back first.
fn check_arrow(game: Game, hint: Advice) {
  is_at_rest = game.branch.leaves.all(leaf => leaf.bend == leaf.held_bend)
  expect (hint.chain is not none) == (hint.text.contains("stretch") and is_at_rest)
  if hint.chain is some(lane) {
    expect chain.cast(game.branch, lane.from, lane.direction) == lane
    expect hint.text.contains("stretch a chain {words.chain_name(lane)},")
  }
}

test "from anywhere, doing as the hints say ends in a nest in the fewest hauls" {
  set_time_limit(300s)
  asks_after_each_step = each(false, true)
  var followed = 0, let_go = 0
  for level in some_levels() {
    for position in random_positions(level, 2) + every_position(level) {
      var game = copy position.game
      hauls_left = position.hauls_left else continue
      for _ in 0..30 {
        if game.nest() is not none { break }
        hint = advice_for(game)
        check_arrow(game, hint)
        steps = steps_of(hint.text)
        if steps[0] == "let go" { let_go += 1 }
        for step in steps[..if asks_after_each_step { 1 } else { steps.size }] {
          for move in moves_for(game, step) { game.play(move) }
        }
      }

      expect game.nest() is not none and game.hauls == position.game.hauls + hauls_left
      followed += 1
    }
  }

  expect followed > 50 and let_go > 20
}

test "from every dead end, a hint gives the fewest presses of Undo that get out of it" {
  set_time_limit(1200s)
  level = some_levels()[each(0..levels.all.size + 3)]
  for position in random_positions(level, 2) + every_position(level) {
    if position.hauls_left is not none { continue }
    attempt = Attempt.replay(level.start(), position.moves) else panic("a move was refused")
    count = ["once", "twice"].get(position.undos - 1) else "{position.undos} times"
    expect advice_on(attempt)
      == Advice { text: "Hint: no nest can be made from here. Undo {count}, or restart." }
  }
}

import ./branch { Spot }
import ./levels
import ./model { detours, every_position }
import ./samples { some_levels }

fn advice_on(attempt: Attempt) -> Advice {
  var scouts = Scouts(attempt)
  loop {
    if scouts.step() is some(found) { return found }
  }
}

fn advice_for(game: Game) -> Advice { advice_on(Attempt(game)) }

test "a hint for a new chain comes with its arrow" {
  hint = advice_for(levels.all[0].start())
  expect hint.text
    == "Hint: stretch a chain from A east to B, then haul 3 times, then stitch A to B."
  expect hint.chain?.from == Spot { leaf: 0, part: 0 } and hint.chain?.direction == :east
}

test "a hint says to let go of a wrong chain, and has no arrow until the leaves are back" {
  var game = levels.all[1].start()
  game.play(:stretch(Spot { leaf: 0, part: 2 }, :northwest))
  text = "Hint: let go, then stretch a chain from A west to B, then haul twice, then stitch A to B."
  expect advice_for(game).text == text and advice_for(game).chain?.direction == :west
  game.play(:haul)
  expect advice_for(game) == Advice { text, chain: none }
}

// A player who has only the hint's words, and takes the first chain or seam that fits them.
pub fn obey(edit game: Game, step: Str) {
  match step.words().list() {
    ["let", "go"] => game.play(:release)
    ["stretch", "a", "chain", "from", from, way, "to", to] => {
      named = chain.all_from(game.branch, leaf_named(from)).first_where(lane => {
        lane.direction.name == way
          and lane.to.leaf == leaf_named(to)
          and lane.ants <= game.colony.ants
      })

      lane = named else panic("there's no chain for: {step}")
      game.play(:stretch(lane.from, lane.direction))
    }
    ["haul", "once"] => game.play(:haul)
    ["haul", "twice"] => for _ in 0..2 { game.play(:haul) }
    ["haul", count, "times"] => for _ in 0..(count.to_int() else 0) { game.play(:haul) }
    ["stitch", a, "to", b] => {
      named = choices.seams(game)
        .first_where(seam => seam.a.leaf == leaf_named(a) and seam.b.leaf == leaf_named(b))
      game.play(:stitch(named else panic("there's no seam for: {step}")))
    }
    else => panic("a player wouldn't understand: {step}")
  }
}

fn leaf_named(letter: Str) -> Size { "ABCDEF".bytes.find(letter[0]) else panic("no such leaf") }

pub fn steps_of(hint: Advice) -> List<Text> {
  sentence = hint.text.strip_prefix("Hint: ")?.strip_suffix(".") else panic("that isn't a hint")
  sentence.split_text(", then ").map(step => Text(step))
}

// An arrow goes with each hint for a new chain, unless the leaves have to spring back first.
fn check_arrow(game: Game, hint: Advice) {
  is_at_rest = game.branch.leaves.all(leaf => leaf.bend == leaf.held_bend)
  expect (hint.chain is not none) == (hint.text.contains("stretch") and is_at_rest)
  if hint.chain is some(lane) {
    expect chain.cast(game.branch, lane.from, lane.direction) == lane
    expect hint.text.contains("stretch a chain {words.chain_name(lane)},")
  }
}

test "from anywhere, doing as the hints say ends in a nest in the fewest hauls" {
  set_time_limit(300s)
  asks_after_each_step = each(false, true)
  var followed = 0, let_go = 0
  for level in some_levels() {
    for detour in detours(level, 2) + every_position(level) {
      var game = copy detour.game
      hauls_left = detour.hauls_left else continue
      for _ in 0..30 {
        if game.nest() is not none { break }
        hint = advice_for(game)
        check_arrow(game, hint)
        steps = steps_of(hint)
        if steps[0] == "let go" { let_go += 1 }
        for step in steps[..if asks_after_each_step { 1 } else { steps.size }] {
          obey(edit game, step)
        }
      }

      expect game.nest() is not none and game.hauls == detour.game.hauls + hauls_left
      followed += 1
    }
  }

  expect followed > 50 and let_go > 20
}

test "from every dead end, a hint gives the fewest presses of Undo that get out of it" {
  set_time_limit(1200s)
  level = some_levels()[each(0..levels.all.size + 3)]
  for detour in detours(level, 2) + every_position(level) {
    if detour.hauls_left is not none { continue }
    attempt = Attempt.replay(level.start(), detour.moves) else panic("a move was refused")
    count = ["once", "twice"].get(detour.undos - 1) else "{detour.undos} times"
    expect advice_on(attempt)
      == Advice { text: "Hint: no nest can be made from here. Undo {count}, or restart." }
  }
}

import ./chamber
import ./leaf { Age, Leaf }
import ./levels
import ./model { model_of }
import ./model_search { every_position }
import ./samples { is_accepted, random_move, some_levels }

// Short leaves in a row. Each is given by its age and its column.
fn row_of(leaves: [(Age, Int)], ants: Size = 8, silk: Size = 2) -> Game {
  grown = leaves.map(((age, q)) => Leaf(age, q, 0, [:southeast]))
  Game(Colony { ants, silk, room: 1 }, Branch.of(grown) else panic("the leaves overlap"))
}

fn base(leaf: Size) -> Spot { Spot { leaf, part: 0 } }
fn stitch(a: Size, b: Size) -> Move { :stitch(Seam { a: base(a), b: base(b) }) }
fn columns(game: Game) -> List<Int> { game.branch.leaves.map(leaf => leaf.cells()[0].q) }

test "the softer leaf gives way until it's the stiffer one" {
  var game = row_of([(:grown, 0), (:young, 5)])
  game.play(:stretch(base(0), :east))
  for expected in [[0, 4], [1, 4], [1, 3], [2, 3]] {
    game.play(:haul)
    expect columns(game) == expected
  }

  expect game.play(:haul) fails Refusal.gap_closed
  expect game.hauls == 4
}

test "in a tie, the leaf that the chain starts from gives way" {
  var game = row_of([(:grown, 0), (:grown, 2)])
  game.play(:stretch(base(1), :west))
  game.play(:haul)
  expect columns(game) == [0, 1]
}

test "letting go springs the leaves back, and the hauls still count" {
  var game = row_of([(:young, 0), (:young, 3)])
  for move in [Move.stretch(base(0), :east), :haul, :haul, :release] { game.play(move) }
  expect columns(game) == [0, 3] and game.hauls == 2
}

test "a seam drags its leaves into the next pull, and stiffens their side" {
  var game = row_of([(:young, 0), (:young, 1), (:grown, 5)])
  for move in [stitch(0, 1), :stretch(base(1), :east), :haul] { game.play(move) }
  expect columns(game) == [1, 2, 5]
  game.play(:haul)
  expect columns(game) == [1, 2, 4]
}

test "a haul that would overbend a stem is refused" {
  var game = row_of([(:old, 0), (:old, 4)])
  for move in [Move.stretch(base(0), :east), :haul, :haul] { game.play(move) }
  expect game.play(:haul) fails Refusal.snagged(:overbent(0))
  expect columns(game) == [1, 3] and game.hauls == 2
}

test "Haul all goes on until the edges meet or a stem is at its limit, and counts each notch" {
  (age, expected, hauls) = each((Age.young, [2, 3], 4), (Age.old, [1, 4], 2))
  var game = row_of([(age, 0), (age, 5)])
  expect game.play(:haul_all) fails Refusal.no_chain
  game.play(:stretch(base(0), :east))
  game.play(:haul_all)
  expect columns(game) == expected and game.hauls == hauls and game.idle_ants() == 0
  if age == :young {
    expect game.play(:haul_all) fails Refusal.gap_closed
  } else {
    expect game.play(:haul_all) fails Refusal.snagged(:overbent(0))
  }
}

test "a chain takes two ants for each notch" {
  var game = row_of([(:young, 0), (:young, 3), (:young, 7)], ants: 5)
  expect game.play(:stretch(base(1), :east)) fails Refusal.too_few_ants(6)
  game.play(:stretch(base(1), :west))
  game.play(:haul)
  expect game.idle_ants() == 1
  expect game.play(:stretch(base(0), :east)) fails Refusal.chain_in_use
}

test "a chain needs another side to hold on to" {
  var game = row_of([(:young, 0), (:young, 1), (:young, 3)])
  expect game.play(:stretch(base(0), :west)) fails Refusal.nothing_to_grip
  expect game.play(:stretch(base(0), :east)) fails Refusal.nothing_to_grip
  expect game.play(:stretch(base(9), :east)) fails Refusal.nothing_to_grip
}

test "silk runs out" {
  var game = row_of([(:young, 0), (:young, 1), (:young, 2)], silk: 1)
  expect game.play(stitch(0, 2)) fails Refusal.not_touching
  game.play(stitch(0, 1))
  expect game.play(stitch(1, 2)) fails Refusal.no_silk
}

test "a chamber is a nest only once it's stitched, and only if it's large enough" {
  room: Size = each(1, 2)
  leaves = [Leaf(:young, -1, 0, [:northeast, :east]), Leaf(:old, 1, 1, [:southwest, :west])]
  var game = Game(Colony { ants: 2, silk: 1, room }, Branch.of(leaves) else panic("overlap"))
  for move in [Move.stretch(base(0), :southeast), :haul] { game.play(move) }
  expect game.nest() is none
  game.play(:stitch(Seam { a: base(0), b: Spot { leaf: 1, part: 2 } }))
  expect game.nest()
    == if room <= 1 { some(Chamber { cells: [Cell { q: 0, r: 1 }] }) } else { none }
}

test "random games go as the model says" {
  set_time_limit(120s)
  level = levels.all[each(0..levels.all.size)]
  var hauls = 0
  for _ in 0..40 {
    var game = level.start(), model = model_of(level)
    for _ in 0..80 {
      move = random_move(game)
      expected = model.after(move)
      expect is_accepted(edit game, move) == (expected is not none)
      model = expected else continue
      for i, leaf in game.branch.leaves {
        expect leaf.cells().map(cell => (cell.q, cell.r)) == model.pieces[i].cells
        expect game.branch.stiffness(i) == model.stiffness(i)
      }

      expect (chamber.largest(game.branch)?.cells.size else 0) == model.largest_room()
      expect (game.nest() is not none) == model.has_nest()
    }

    hauls += game.hauls
  }

  expect hauls > 100
}

// Makes the move, or says why it's refused.
fn refusal_of(edit game: Game, move: Move) -> Refusal? {
  game.play(move) catch reason { return reason }
  none
}

test "from every position, Haul all does what pressing Haul until it's refused does" {
  set_time_limit(300s)
  for position in every_position(some_levels()[each(0..levels.all.size + 3)]) {
    var at_once = copy position.game, by_notches = copy position.game
    expect refusal_of(edit at_once, :haul_all) == refusal_of(edit by_notches, :haul)
    while is_accepted(edit by_notches, :haul) {}
    expect at_once == by_notches
  }
}

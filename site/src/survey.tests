import random
import ./level { Level }
import ./levels
import ./model_search { Stop, every_stop, reachable_cells }
import ./scatter

fn stop_at(level: Level, rest: Rest, hauls: Int) -> Stop {
  cells = List.filled_by(level.leaves.size, i => {
    Leaf { ..level.leaves[i], bend: rest.bends[i] }.cells().map(cell => (cell.q, cell.r))
  })

  Stop { cells, sides: rest.sides, chamber: rest.chamber, hauls }
}

fn in_order(stops: [Stop]) -> List<Stop> { stops.sorted_by(stop => (stop.cells, stop.sides)) }

fn check_against_model(level: Level) {
  found = of(level.leaves, level.colony, 100_000) else panic("there are too many positions")
  expect in_order(found.rests.map(rest => stop_at(level, rest, rest.hauls)))
    == in_order(every_stop(level))

  loose = found.rests.filter_map(rest => rest.loose_hauls.map(hauls => stop_at(level, rest, hauls)))
  expect in_order(loose) == in_order(every_stop(level, may_haul_stitched: false))

  expect Set.of(found.cells) == reachable_cells(level)
}

test "a survey finds the model's positions, chambers, hauls and cells" {
  set_time_limit(300s)
  check_against_model(levels.all[each(0..levels.all.size)])
}

test "a survey agrees with the model on leaves that may make no puzzle" (seed: u32) {
  set_time_limit(300s)
  var rng = random.new(seed)
  colony = Colony { ants: 2 * rng.between(2, 3), silk: rng.between(1, 4), room: rng.between(4, 20) }
  loop {
    leaves = scatter.leaves(rng.between(4, 5), edit rng) else continue
    return check_against_model(Level { name: "Scattered", lesson: "", colony, par: 0, leaves })
  }
}

test "a survey gives up just when there are too many positions" {
  level = levels.all[3]
  count = every_stop(level).size
  expect of(level.leaves, level.colony, count)?.rests.size == count
  expect of(level.leaves, level.colony, count - 1) is none
}

test "the board has room for the farthest leaves and the most ants" {
  way = Direction.all[each(0..6)]
  (far, near) = (Cell {}.step(way, count: 8), Cell {}.step(way, count: 3))
  leaves = [Leaf(:young, far.q, far.r, []), Leaf(:young, near.q, near.r, [])]
  colony = Colony { ants: 8, silk: 1, room: 1 }
  check_against_model(Level { name: "Edge", lesson: "", colony, par: 0, leaves })
}

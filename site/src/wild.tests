import codec
import sha256
import ./model_search { every_stop }
import ./samples { first_hundred }
import ./wild_name { Scale }

// Judges a branch by the plain model. It has its size's leaves, par and queen, and no chamber
// before a haul. Par takes hauling a stitched side, and there's another nest that takes longer.
fn check_puzzle(name: WildName) {
  level = grow(name)
  (leaves, least_par, most_par, least_room) = match name.scale {
    :small => (4, 3, 5, 4)
    :medium => (5, 5, 7, 6)
    :large => (6, 6, 9, 9)
  }

  expect level.leaves.size == leaves and least_par <= level.par <= most_par
  expect level.colony.room >= least_room

  stops = every_stop(level)
  expect stops.filter(stop => stop.hauls == 0).all(stop => stop.chamber == 0)
  nests = stops.filter(stop => stop.chamber >= level.colony.room)
  expect nests.map(nest => nest.hauls).min() == level.par

  loose = every_stop(level, may_haul_stitched: false)
  expect loose.all(stop => stop.chamber < level.colony.room or stop.hauls > level.par)

  at_par = nests.filter(nest => nest.hauls == level.par)
  expect nests.any(nest => at_par.all(best => best.cells != nest.cells))
}

test "a wild branch is a good puzzle, and its par is the fewest hauls" {
  set_time_limit(300s)
  scale = Scale.all[each(0..3)]
  check_puzzle(WildName {
    scale,
    number: each(1, 2, 3, 7, 12, 40, 4821, 270_109, 500_000, 999_999),
  })
}

test "a wild branch of any name is a good puzzle, with the right par" (name: WildName) {
  set_time_limit(300s)
  check_puzzle(name)
}

type Outline = List<List<(Int, Int)>>

// It's the same for leaves that differ only by a shift, a turn, a mirror, their order or their
// ages.
fn outline(level: Level) -> Outline? {
  var leaves: Outline = level.leaves.map(leaf => leaf.spine.map(cell => (cell.q, cell.r)))
  var forms = List<Outline>()
  for turn in 0..12 {
    leaves =
      leaves.map(cells => cells.map(((q, r)) => if turn == 6 { (r, q) } else { (-r, q + r) }))
    first = try leaves.flat_map(cells => cells).min()
    forms.push(
      leaves.map(cells => cells.map(((q, r)) => (q - first.0, r - first.1)).sorted()).sorted()
    )
  }

  forms.min()
}

test "leaves that are shifted, turned and mirrored have the same outline" {
  level = grow(WildName { scale: :small, number: 1 })
  leaves = level.leaves.reversed().map(leaf => {
    Leaf { ..leaf, spine: leaf.spine.map(cell => Cell { q: 3 - cell.q - cell.r, r: cell.r + 1 }) }
  })

  expect outline(Level { ..level, leaves }) == outline(level)
}

test "no two of a size's first hundred have the same leaves" {
  set_time_limit(300s)
  expect Set.of(first_hundred(Scale.all[each(0..3)]).map(outline)).size == 100
}

// All that a name decides.
fn description(level: Level) -> Text {
  leaves = level.leaves.map(leaf => {
    "{leaf.age.name} {leaf.spine.map(cell => "{cell.q},{cell.r}").join(" ")}"
  })

  Colony { ants, silk, room } = level.colony
  "{ants} ants, {silk} silk, room {room}, par {level.par}: {leaves.join("; ")}"
}

// Players have links to these, and scores and games on them. If this fails, mend the code.
test "a name gives the branch that it always has" {
  set_time_limit(300s)
  expect description(grow(WildName { scale: :medium, number: 4821 }))
    == "6 ants, 4 silk, room 16, par 5: young 0,4 -1,4 -2,4 -3,4; grown -5,2 -4,2 -4,3; "
      + "grown -2,-3 -3,-2 -4,-1 -4,0; young 1,-4 2,-4 3,-4 3,-3; young 3,0 3,1 2,2 1,3"

  expect description(grow(WildName { scale: :large, number: 2866 }))
    == "6 ants, 5 silk, room 16, par 6: old 3,-4 2,-4 1,-4 0,-3; young 5,-2 4,-2 4,-3 3,-3; "
      + "grown 4,0 3,1 2,2; grown -2,3 -1,3 0,3 0,4; grown -5,1 -5,2 -5,3; young -2,-3 -3,-2 -4,-1"
  expect description(grow(WildName { scale: :large, number: 11_438 }))
    == "6 ants, 5 silk, room 16, par 6: young 3,-4 2,-4 1,-4; old 5,-2 5,-3 4,-3 3,-3; "
      + "old 4,0 3,1 2,2; grown -1,4 -2,4 -3,4; grown -5,4 -4,3 -4,2 -4,1; young -1,-3 -2,-2 -3,-1"

  digests = Scale.all.map(scale => {
    codec.hex(sha256.sha256(first_hundred(scale).map(description).join("\n"))[..8])
  })

  expect digests == ["d556b071a0626134", "b0168f1361fa5a90", "bd3715806a48c802"]
}

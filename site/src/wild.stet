// Grows the wild branch that has a name. It scatters leaves until some make a good puzzle.
//
// A name has to give the same branch for ever, so any change to what's drawn or accepted here would
// break players' links, scores and games. It uses only whole numbers, since browsers round angles
// differently.
import random { Rng }
import ./attempt { Attempt }
import ./game { Colony }
import ./hex { Cell }
import ./leaf { Leaf }
import ./level { Level }
import ./scatter
import ./solver
import ./survey { Rest }
import ./wild_name { WildName }

pub const lesson =
  "There is more than one nest here. To make par, haul leaves that you've stitched."

// More positions than this would keep a player waiting, for the branch or for a hint.
const most_rests = 800

pub fn grow(name: WildName) -> Level {
  claim result.name == name.title() and result.leaves.size == name.scale.leaves
  claim name.scale.least_par <= result.par <= name.scale.most_par
  claim result.colony.room >= name.scale.least_room
  claim any attempt: Attempt { is_nest_at_par(attempt, result) }

  var rng = random.stream(name.number, Int(name.scale))
  loop {
    leaves = scatter.leaves(name.scale.leaves, edit rng) else continue
    ants: Size = if rng.below(2) == 0 { 4 } else { 6 }
    level = puzzle(name, leaves, ants) else continue
    if is_solved_at_par(level) { return level }
  }
}

// The survey has its own copy of the rules, so the solver has the last word, by the real ones.
fn is_solved_at_par(level: Level) -> Bool {
  claim if result {
    any attempt: Attempt { is_nest_at_par(attempt, level) }
  }

  :solved(moves) = solver.solve(level.start()) else return false
  attempt = Attempt.replay(level.start(), moves) else return false
  attempt.game().nest() is not none and attempt.game().hauls == level.par
}

spec fn is_nest_at_par(attempt: Attempt, level: Level) -> Bool {
  attempt.start() == level.start()
    and attempt.game().nest() is not none
    and attempt.game().hauls == level.par
}

// Finds the silk and the largest queen that make these leaves a good puzzle, if any do.
fn puzzle(name: WildName, leaves: [Leaf], ants: Size) -> Level? {
  // No queen ends the game here, so one survey shows the par for each size of chamber.
  unbounded = Colony { ants, silk: leaves.size - 1, room: 1000 }
  rests = (try survey.of(leaves, unbounded, most_rests)).rests
  if rests[0].chamber > 0 { return none }

  for room in reverse name.scale.least_room..=(try rests.map(rest => rest.chamber).max()) {
    nests = rests.filter(rest => rest.chamber >= room)
    best = try nests.min_by(nest => (nest.hauls, nest.seams))
    par = best.hauls
    if best.chamber != room or not (name.scale.least_par <= par <= name.scale.most_par) { continue }
    if nests.any(nest => nest.loose_hauls == par) { continue }

    colony = Colony { ants, silk: best.seams, room }
    found = try survey.of(leaves, colony, most_rests)
    if not has_slower_nest(found.rests.filter(rest => rest.chamber >= room), par) { continue }
    if not fit_the_picture(found.cells) { continue }
    outskirts = outermost(found.cells)
    return Level { name: name.title(), lesson, colony, par, leaves, outskirts }
  }

  none
}

// The same nest a notch to one side doesn't count as another.
fn has_slower_nest(nests: [Rest], par: Int) -> Bool {
  at_par = nests.filter(nest => nest.hauls == par).map(shape)
  nests.any(nest => not at_par.has(shape(nest)))
}

fn shape(rest: Rest) -> List<Cell> { rest.bends.map(bend => bend.minus(rest.bends[0])) }

// The picture is measured in rows, and in columns half of a cell wide, since each row is shifted by
// that much from the last.
fn column_of(cell: Cell) -> Int { 2 * cell.q + cell.r }

// The farthest of the cells to the west, the east, the north and the south.
fn outermost(cells: [Cell]) -> List<Cell> {
  (by_column, by_row) = (cells.sorted_by(column_of), cells.sorted_by(cell => cell.r))
  [by_column[0], by_column[cells.size - 1], by_row[0], by_row[cells.size - 1]]
}

// In a larger box, the cells would be too small on a phone.
const most_columns = 21
const most_rows = 10

// The bough is an oval that's 1.75 cells outside the box on each side, as picture/bough.stet draws
// it. Both sides together come to 7 columns, or about 4 rows.
const bough_columns = 7
const bough_rows = 4

// The box round the cells has to suit a phone. The grid fades out toward the bough, so no cell may
// be far into a corner of that box.
fn fit_the_picture(cells: [Cell]) -> Bool {
  columns = cells.map(column_of).sorted()
  rows = cells.map(cell => cell.r).sorted()
  (left, right, top, bottom) = (columns[0], columns[cells.size - 1], rows[0], rows[cells.size - 1])
  if right - left > most_columns or bottom - top > most_rows { return false }

  (width, height) = (right - left + bough_columns, bottom - top + bough_rows)
  cells.all(cell => {
    // These are twice its distances from the middle, which may lie between columns or rows.
    (x, y) = (2 * column_of(cell) - left - right, 2 * cell.r - top - bottom)
    is_well_inside_oval(x, y, width, height)
  })
}

// (x / width)² + (y / height)² is 0 at the oval's middle, and 1 on its rim. This asks that it be at
// most 3/4, with both sides multiplied by 4 (width × height)² to keep to whole numbers.
fn is_well_inside_oval(x: Int, y: Int, width: Int, height: Int) -> Bool {
  4 * ((x * height).pow(2) + (y * width).pow(2)) <= 3 * (width * height).pow(2)
}

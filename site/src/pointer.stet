// The mouse and the finger. A drag between two leaves stretches a chain, and so does a tap on each.
// A tap on the chain hauls it, and a tap on a stitch mark stitches.
import ./aim { Aim }
import ./choices
import ./game { Game }
import ./point { Point, pitch }
import ./session

data Press { id: Int, start: Point, is_drag: Bool = false }

var press: Press? = none
var first_tap: Point? = none
var place: Point? = none

// The chain that's being drawn out, if there is one.
pub live aiming: Aim? = current_aim()

pub live is_over_control = @place is some(at)
  and session.unfinished_game is some(game)
  and (aim.leaf_at(game.branch, at) is not none or aim.is_on_chain(game, at))

fn current_aim() -> Aim? {
  game = try session.unfinished_game
  if choices.has_hauled(game) { return none }
  start = if @press is some(held) and held.is_drag { held.start } else { try @first_tap }
  aim.between(game, start, @place else start)
}

// A gesture means nothing once the leaves have changed under it, as they do at an Undo.
task forget_gesture {
  restart on session.game, session.picked

  cancel()
}

pub fn cancel() {
  @press = none
  @first_tap = none
}

// While one pointer is down, the others are ignored.
fn is_intruder(id: Int) -> Bool { @press is some(held) and held.id != id }

pub fn interrupt(id: Int) {
  if not is_intruder(id) { cancel() }
}

pub fn go_down(id: Int, at: Point) {
  if is_intruder(id) { return }
  @press = Press { id, start: at }
  @place = at
}

pub fn move(id: Int, at: Point) {
  if is_intruder(id) { return }
  if edit @press is some(held) {
    if held.start.distance(at) > pitch * 0.3 { held.is_drag = true }
  }

  @place = at
}

pub fn go_up(id: Int, at: Point) {
  if is_intruder(id) { return }
  held = @press else return
  earlier_tap = @first_tap
  cancel()
  game = session.unfinished_game else return
  if held.is_drag { finish_drag(game, held.start, at) } else { tap(game, at, earlier_tap) }
}

// Pulling at the chain itself is a haul too.
fn finish_drag(game: Game, start: Point, end: Point) {
  proved require session.game == game

  if aim.leaf_at(game.branch, start) is none and aim.is_on_chain(game, start) {
    session.play(:haul)
  } else {
    join(game, start, end)
  }
}

fn tap(game: Game, at: Point, earlier_tap: Point?) {
  proved require session.game == game

  if earlier_tap is some(start) {
    join(game, start, at)
  } else if aim.seam_at(game.branch, session.seams, at) is some(seam) {
    session.play(:stitch(seam))
  } else if aim.is_on_chain(game, at) {
    session.play(:haul)
  } else if aim.leaf_at(game.branch, at) is not none {
    if choices.has_hauled(game) { session.refuse(:chain_in_use) } else { @first_tap = at }
  }
}

// Stretches a chain, if the two places are on different leaves.
fn join(game: Game, start: Point, end: Point) {
  proved require session.game == game

  aimed = aim.between(game, start, end) else return
  target = aimed.target else return
  if choices.has_hauled(game) { return session.refuse(:chain_in_use) }
  if game.branch.are_one_side(aimed.leaf, target) { return session.refuse(:one_side) }
  session.stretch(aimed.chain else return session.refuse(:nothing_to_grip))
}

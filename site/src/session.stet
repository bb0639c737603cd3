// The level that's being played, and all that a player can do in it.
import extra/undo
import ./attempt as attempts { Attempt }
import ./branch { Seam }
import ./chain { Chain }
import ./chamber
import ./choices
import ./game as rules { Game, Move, Refusal, is_true_of }
import ./levels
import ./saved
import ./sound

pub var level_number: Size = saved.last_level()
pub var attempt = saved.attempt_at(levels.all[@level_number])

// The attempts that Restart has set aside since the level was opened.
var restarted = undo.History<Attempt>.new()

// Why the latest move was refused, if it was.
pub var refusal: Refusal? = none
pub var refusal_count = 0

// Which of the seams on offer the Stitch button is for.
var seam_number = 0

pub live level = levels.all[@level_number]
pub live game: Game = @attempt.game()
pub live largest_chamber = chamber.largest(@game.branch)
pub live is_won = @game.nest() is not none
pub live can_undo = not @attempt.moves.is_empty() or @restarted.can_undo()
pub live has_begun = @attempt.has_begun()
pub live seams: List<Seam> = if @is_won { [] } else { choices.seams(@game) }
pub live next_seam = @seams.get(@seam_number)

pub fn open_level(number: Size) {
  // Opening a game makes no sound, earns no score, and replaces no kept game.
  claim sound.run never called and saved.record never called and saved.keep_attempt never called

  @level_number = number
  @restarted.clear()
  saved.keep_level(@level.name)
  show(saved.attempt_at(@level))
}

// Every change that the player makes to the game comes through here.
fn change(next: Attempt) {
  claim saved.keep_attempt(attempt: next) called and @attempt == next

  saved.keep_attempt(@level, next)
  show(next)
}

fn show(take next: Attempt) {
  @attempt = next
  @refusal = none
  @seam_number = 0
}

// Every refusal that the player is shown comes through here.
pub fn refuse(reason: Refusal) {
  proved require is_true_of(reason, @game)
  claim sound.play_refusal called

  @refusal = reason
  @refusal_count += 1
  sound.play_refusal()
}

pub fn forget_refusal() { @refusal = none }

pub fn play(move: Move) {
  // A move sounds if it's made, and otherwise its refusal does.
  claim old @is_won or (change called and sound.play_move(move) called) or refuse called

  if @is_won { return }
  var next = copy @attempt
  next.play(move) catch reason { return refuse(reason) }
  change(next)
  sound.play_move(move, @game)
  if @is_won { saved.record(@level, @game) }
}

// The game as it would be with this chain stretched.
pub fn with_chain(chain: Chain?) -> Game {
  next = chain else return @game
  @attempt.after(:stretch(next.from, next.direction)) catch _ { @game }
}

pub fn stretch(chain: Chain) { play(:stretch(chain.from, chain.direction)) }

pub fn stitch() {
  if @is_won { return }
  if @seams.is_empty() { return refuse(choices.why_no_seam(@game)) }
  play(:stitch(@seams[@seam_number]))
}

// Stretches the next of the possible chains, or with a step of -1, the one before.
pub fn cycle_chain(step: Int) {
  if @is_won { return }
  stretch(choices.next_chain(@game, step) catch reason { return refuse(reason) })
}

pub fn cycle_seam() {
  if not @seams.is_empty() { @seam_number = (@seam_number + 1) % @seams.size }
}

pub fn undo_move() {
  if not @can_undo { return }
  var earlier = copy @attempt
  if earlier.moves.is_empty() { @restarted.undo(edit earlier) } else { earlier.undo() }
  change(earlier)
}

// A restart can be undone too.
pub fn restart() {
  if not @has_begun { return }
  @restarted.record(@attempt)
  change(Attempt(@level.start()))
}

// The level that's being played, and all that a player can do in it.
import extra/undo
import ./attempt as attempts { Attempt }
import ./branch { Seam }
import ./chain { Chain }
import ./chamber
import ./choices
import ./game as rules { Game, Move, Refusal, is_true_of }
import ./grove
import ./level { Level }
import ./levels
import ./pick { Pick }
import ./saved
import ./sound

pub var picked: Pick = saved.last_pick()

// Until the wild branch that's picked has grown, `level` is another, which isn't shown or played.
pub var is_growing = @picked is :wild(_)
pub var level: Level = levels.all[if @picked is :listed(number) { number } else { 0 }]
pub var attempt = saved.attempt_at(@level)

tested claim @is_growing or @level.name == @picked.title()
tested claim @attempt.start() == @level.start()

// It goes up by one with each choice of a branch, and with each change to a game.
pub var turn = 0

// The attempts that Restart has set aside since the level was opened.
var restarted = undo.History<Attempt>.new()

// Why the latest move was refused, if it was.
pub var refusal: Refusal? = none
pub var refusal_count = 0

// Which of the seams on offer the Stitch button is for.
var seam_number = 0

pub live game: Game = @attempt.game()
pub live largest_chamber = chamber.largest(@game.branch)
pub live is_won = @game.nest() is not none
pub live takes_moves = not @is_growing and not @is_won
pub live can_undo = not @is_growing and (not @attempt.moves.is_empty() or @restarted.can_undo())
pub live has_begun = not @is_growing and @attempt.has_begun()
pub live seams: List<Seam> = if @takes_moves { choices.seams(@game) } else { [] }
pub live next_seam = @seams.get(@seam_number)

// Choosing the branch that's already open leaves its game alone.
pub fn choose(next: Pick) {
  claim never uses sound.run
  claim never uses saved.record
  claim never uses saved.keep_attempt

  saved.keep_pick(next)
  @turn += 1
  if next == @picked {
    if next is :wild(name) and not @is_growing { saved.keep_recent(name) }
    return
  }

  @picked = next
  match next {
    :listed(number) => open_level(levels.all[number])
    :wild(_) => {
      @is_growing = true
      @refusal = none
    }
  }
}

// Another choice stops this, so the last one is the one that opens.
task open_when_grown {
  run while @is_growing
  restart on @picked

  name = @picked.wild_name() else return
  grown = await grove.level_of(name)
  saved.keep_recent(name)
  open_level(grown)
}

fn open_level(next: Level) {
  // Opening a game makes no sound, earns no score, and replaces no kept game.
  claim sound.run never called and saved.record never called and saved.keep_attempt never called

  @level = next
  @is_growing = false
  @restarted.clear()
  show(saved.attempt_at(next))
}

// Every change that the player makes to the game comes through here.
fn change(next: Attempt) {
  proved require not @is_growing
  claim saved.keep_attempt(attempt: next) called and @attempt == next
  claim before saved.keep_attempt(kept_at, _) { kept_at == old @level }

  saved.keep_attempt(@level, next)
  @turn += 1
  show(next)
}

fn show(take next: Attempt) {
  @attempt = next
  @refusal = none
  @seam_number = 0
}

// Every refusal that the player is shown comes through here.
pub fn refuse(reason: Refusal) {
  proved require is_true_of(reason, @game)
  claim sound.play_refusal called

  @refusal = reason
  @refusal_count += 1
  sound.play_refusal()
}

pub fn forget_refusal() { @refusal = none }

pub fn play(move: Move) {
  // A move sounds if it's made, and otherwise its refusal does.
  claim not old @takes_moves or (change called and sound.play_move(move) called) or refuse called

  if not @takes_moves { return }
  var next = copy @attempt
  next.play(move) catch reason { return refuse(reason) }
  change(next)
  sound.play_move(move, @game)
  if @is_won { saved.record(@level, @game) }
}

// The game as it would be with this chain stretched.
pub fn with_chain(chain: Chain?) -> Game {
  next = chain else return @game
  @attempt.after(:stretch(next.from, next.direction)) catch _ { @game }
}

pub fn stretch(chain: Chain) { play(:stretch(chain.from, chain.direction)) }

pub fn stitch() {
  if not @takes_moves { return }
  if @seams.is_empty() { return refuse(choices.why_no_seam(@game)) }
  play(:stitch(@seams[@seam_number]))
}

// Stretches the next of the possible chains, or with a step of -1, the one before.
pub fn cycle_chain(step: Int) {
  if not @takes_moves { return }
  stretch(choices.next_chain(@game, step) catch reason { return refuse(reason) })
}

pub fn cycle_seam() {
  if not @seams.is_empty() { @seam_number = (@seam_number + 1) % @seams.size }
}

pub fn undo_move() {
  if not @can_undo { return }
  var earlier = copy @attempt
  if earlier.moves.is_empty() { @restarted.undo(edit earlier) } else { earlier.undo() }
  change(earlier)
}

// A restart can be undone too.
pub fn restart() {
  if not @has_begun { return }
  @restarted.record(@attempt)
  change(Attempt(@level.start()))
}

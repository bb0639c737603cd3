// The branch that's open, and all that a player can do in it.
import extra/undo
import ./attempt as attempts { Attempt }
import ./branch { Seam }
import ./chain { Chain }
import ./chamber
import ./choices
import ./game as rules { Game, Move, Refusal, is_true_of }
import ./grove
import ./level { Level }
import ./levels
import ./pick { Pick }
import ./saved
import ./sound
import ./wild_name { WildName }

// A wild branch has only its name until it has grown, so there's no level or game to misread.
pub type Open = growing(WildName) | playing(Playing)
pub data Playing { picked: Pick, level: Level, attempt: Attempt }

pub fn Playing.game(self) -> read Game { @attempt.game() }

// The game as it would be with this chain stretched.
pub fn Playing.with_chain(self, chain: Chain?) -> Game {
  next = chain else return @game()
  @attempt.after(:stretch(next.from, next.direction)) catch _ { @game() }
}

pub var open: Open = opening_of(saved.last_pick())

tested claim if @open is :playing(playing) { playing.level.name == playing.picked.title() }
tested claim if @open is :playing(playing) { playing.attempt.start() == playing.level.start() }

// It goes up by one with each choice of a branch, and with each change to a game.
pub var turn = 0

// The attempts that Restart has set aside since the branch was opened.
var restarted = undo.History<Attempt>.new()

// Why the latest move was refused, if it was.
pub var refusal: Refusal? = none
pub var refusal_count = 0

// Which of the seams on offer the Stitch button is for.
var seam_number = 0

pub live picked: Pick = match @open {
  :growing(name) => :wild(name)
  :playing(playing) => playing.picked
}

// While a branch grows, each of these is none, false or empty.
pub live playing: Playing? = if @open is :playing(playing) { playing } else { none }
pub live level: Level? = @playing?.level
pub live attempt: Attempt? = @playing?.attempt
pub live game: Game? = @playing?.game()
pub live largest_chamber = chamber.largest((try @game).branch)
pub live is_won = @game?.nest() is not none
pub live unfinished_game: Game? = if @is_won { none } else { @game }
pub live can_undo = @attempt?.moves.is_empty() == false or @restarted.can_undo()
pub live has_begun = @attempt?.has_begun() == true
pub live seams: List<Seam> = if @unfinished_game is some(game) { choices.seams(game) } else { [] }
pub live next_seam = @seams.get(@seam_number)

fn opening_of(picked: Pick) -> Open {
  match picked {
    :listed(number) => as_kept(picked, levels.all[number])
    :wild(name) => :growing(name)
  }
}

fn as_kept(picked: Pick, level: Level) -> Open {
  claim sound.run never called and saved.record never called and saved.keep_attempt never called

  :playing(Playing { picked, level, attempt: saved.attempt_at(level) })
}

// Choosing the branch that's already open leaves its game alone.
pub fn choose(next: Pick) {
  claim never uses sound.run
  claim never uses saved.record
  claim never uses saved.keep_attempt

  saved.keep_pick(next)
  @turn += 1
  if next != @picked {
    open_branch(opening_of(next))
  } else if @playing?.picked is some(:wild(name)) {
    saved.keep_recent(name)
  }
}

// Another choice stops this, so the last one is the one that opens.
task open_when_grown {
  run while @open is :growing(name)

  grown = await grove.level_of(name)
  saved.keep_recent(name)
  open_branch(as_kept(:wild(name), grown))
}

fn open_branch(next: Open) {
  // Opening a game makes no sound, earns no score, and replaces no kept game.
  claim sound.run never called and saved.record never called and saved.keep_attempt never called

  @restarted.clear()
  show(next)
}

// Every change that the player makes to the game comes through here.
fn change(next: Attempt) {
  proved require @open is :playing(_)
  claim saved.keep_attempt(attempt: next) called
  claim @open is :playing(now) and now.attempt == next
  claim before saved.keep_attempt(kept_at, _) { kept_at == old @level }

  current = @playing else panic("a growing branch has no game to change")
  saved.keep_attempt(current.level, next)
  @turn += 1
  show(:playing(Playing { ..current, attempt: next }))
}

fn show(take next: Open) {
  @open = next
  @refusal = none
  @seam_number = 0
}

// Every refusal that the player is shown comes through here.
pub fn refuse(reason: Refusal) {
  proved require @game is some(game) and is_true_of(reason, game)
  claim sound.play_refusal called

  @refusal = reason
  @refusal_count += 1
  sound.play_refusal()
}

pub fn forget_refusal() { @refusal = none }

pub fn play(move: Move) {
  // A move sounds if it's made, and otherwise its refusal does.
  claim if old @open is :playing(was) and was.game().nest() is none {
    (change called and sound.play_move(move) called) or refuse called
  }

  current = @playing else return
  if @is_won { return }
  var next = copy current.attempt
  next.play(move) catch reason { return refuse(reason) }
  change(next)
  sound.play_move(move, next.game())
  if @is_won and @game is some(game) { saved.record(current.level, game) }
}

pub fn stretch(chain: Chain) { play(:stretch(chain.from, chain.direction)) }

pub fn stitch() {
  unfinished = @unfinished_game else return
  if @seams.is_empty() { return refuse(choices.why_no_seam(unfinished)) }
  play(:stitch(@seams[@seam_number]))
}

// Stretches the next of the possible chains, or with a step of -1, the one before.
pub fn cycle_chain(step: Int) {
  unfinished = @unfinished_game else return
  stretch(choices.next_chain(unfinished, step) catch reason { return refuse(reason) })
}

pub fn cycle_seam() {
  if not @seams.is_empty() { @seam_number = (@seam_number + 1) % @seams.size }
}

pub fn undo_move() {
  current = @playing else return
  if not @can_undo { return }
  var earlier = copy current.attempt
  if earlier.moves.is_empty() { @restarted.undo(edit earlier) } else { earlier.undo() }
  change(earlier)
}

// A restart can be undone too.
pub fn restart() {
  current = @playing else return
  if not @has_begun { return }
  @restarted.record(current.attempt)
  change(Attempt(current.level.start()))
}

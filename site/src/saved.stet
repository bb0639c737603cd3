// What's kept in the browser between visits.
import storage
import ./attempt { Attempt }
import ./game { Game }
import ./kept
import ./level { Level }
import ./pick { Pick }
import ./recent { Recent }
import ./scores { Scores }
import ./wild_name { WildName }

live scores_slot = storage.slot("scores", Scores(), from_text: scores.from_text)
live level_slot = storage.slot("level", Text())
live recent_slot = storage.slot("wild", Recent())
live muted_slot = storage.slot("muted", false)

// Each level's game has a key of its own, so that neither damage nor another tab's save can touch
// the others. They aren't slots, since a game that's being played mustn't follow another tab's.
const game_prefix = "game/"

// A change that the browser refused to save. It counts in this tab for as long as its key holds the
// text that it should have replaced.
data Unsaved { text: Text?, replaces: Text? }

var unsaved = Map<Text, Unsaved>()

pub live progress: Scores = @scores_slot.value
pub live recent_names: List<WildName> = @recent_slot.value.names()
pub live is_muted: Bool = @muted_slot.value

pub fn record(level: Level, game: Game) {
  proved require game.nest() is not none

  @scores_slot.change(it => it.record(level, game))
}

// The level that was chosen last, or else the first.
pub fn last_pick() -> Pick { pick.from_title(@level_slot.value) else :listed(0) }

pub fn keep_pick(picked: Pick) { @level_slot.set(picked.title()) }

pub fn keep_recent(name: WildName) { @recent_slot.change(it => it.put_first(name)) }

pub fn key_of(level: Level) -> Text { game_prefix + level.name }

// The level's unfinished game, or else its start.
pub fn attempt_at(level: Level) -> Attempt {
  text = latest_text(key_of(level)) else return Attempt(level.start())
  kept.from_text(level, text) else Attempt(level.start())
}

fn latest_text(key: Str) -> Text? {
  stored = Storage.get(:local, key)
  if @unsaved.get(key) is some(change) and change.replaces == stored { change.text } else { stored }
}

pub fn keep_attempt(level: Level, attempt: Attempt) {
  // It writes under this level's name, and no other.
  claim before Storage.set(_, written, _) { written == "game/" + level.name }

  (key, text) = (key_of(level), kept.to_text(level, attempt))
  if Storage.set(:local, key, text) {
    _ = @unsaved.swap_remove(key)
  } else {
    @unsaved[key] = Unsaved { text, replaces: Storage.get(:local, key) }
  }
}

pub fn toggle_sound() { @muted_slot.set(not @is_muted) }

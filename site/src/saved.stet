// What's kept in the browser between visits.
import storage
import ./game { Game }
import ./level { Level }
import ./levels
import ./scores { Scores }

live scores_slot = storage.slot("scores", Scores(), from_text: scores.from_text)
live level_slot = storage.slot("level", Text())
live muted_slot = storage.slot("muted", false)

pub live progress: Scores = @scores_slot.value
pub live is_muted: Bool = @muted_slot.value

pub fn record(level: Level, game: Game) {
  proved require game.nest() is not none

  @scores_slot.change(it => it.record(level, game))
}

// The level that was open last, or else the first.
pub fn last_level() -> Size {
  name = @level_slot.value
  levels.all.find_where(level => level.name == name) else 0
}

pub fn keep_level(name: Str) { @level_slot.set(name) }

pub fn toggle_sound() { @muted_slot.set(not @is_muted) }

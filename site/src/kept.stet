// An unfinished game as text. Only its moves are written, and reading them plays them again, so no
// text can give a position that the rules couldn't have reached.
import json { Json }
import ./attempt { Attempt }
import ./game { Move }
import ./level { Level }

// It names its level, since the same moves may be allowed on another.
data KeptGame { level: Text, moves: List<Move> }
KeptGame is Json { is_saved = true }

spec fn is_text_of(text: Str, level: Level, attempt: Attempt) -> Bool {
  json.spells(text, KeptGame { level: level.name, moves: attempt.moves })
}

// There's nothing to keep before the first move, or once the queen has moved in.
pub fn to_text(level: Level, attempt: Attempt) -> Text? {
  claim (result is none) == (attempt.moves.is_empty() or attempt.game().nest() is not none)
  claim if result is some(text) { is_text_of(text, level, attempt) }

  if attempt.moves.is_empty() or attempt.game().nest() is not none { return none }
  json.encode(KeptGame { level: level.name, moves: attempt.moves })
}

// Returns none unless all of the text is an unfinished game on this level.
pub fn from_text(level: Level, text: Str) -> Attempt? {
  claim if result is some(found) {
    found.start() == level.start() and found.game().nest() is none
  }

  // An unfinished game comes back exactly as it was left, with each of its steps to undo.
  claim every left: Attempt {
    if is_text_of(text, level, left)
        and left.start() == level.start()
        and left.game().nest() is none {
      result == left
    }
  }

  kept = try json.try_decode<KeptGame>(text)
  if kept.level != level.name { return none }
  attempt = try Attempt.replay(level.start(), kept.moves)
  if attempt.game().nest() is none { attempt } else { none }
}

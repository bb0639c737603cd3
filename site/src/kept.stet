// An unfinished game as text. Only its moves are written, and reading them plays them again, so no
// text can give a position that the rules couldn't have reached.
import json { Json }
import ./attempt { Attempt }
import ./game { Move }
import ./level { Level }

// It names its level, since the same moves may be allowed on another.
data KeptGame { level: Text, moves: List<Move> }
KeptGame is Json { is_saved = true }

// There's nothing to keep before the first move, or once the queen has moved in.
pub fn to_text(level: Level, attempt: Attempt) -> Text? {
  if attempt.moves.is_empty() or attempt.game().nest() is not none { return none }
  json.encode(KeptGame { level: level.name, moves: attempt.moves })
}

// Returns none unless all of the text is an unfinished game on this level.
pub fn from_text(level: Level, text: Str) -> Attempt? {
  claim if result is some(found) {
    found.start() == level.start() and found.game().nest() is none
  }

  kept = try json.try_decode<KeptGame>(text)
  if kept.level != level.name { return none }
  attempt = try Attempt.replay(level.start(), kept.moves)
  if attempt.game().nest() is none { attempt } else { none }
}

// An unfinished game comes back exactly as it was left, with each of its steps to undo.
pub proof fn reads_back(level: Level, left: Attempt) {
  require left.start() == level.start() and not left.moves.is_empty() and left.game().nest() is none
  claim to_text(level, left) is some(text) and from_text(level, text) == left
}

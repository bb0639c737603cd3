// The fewest hauls in which the player has finished each level.
import json { Json }
import ./level { Level }

// A level goes by its name, so that levels can be added or reordered.
pub data Scores { best: Map<Text, Int> = Map() }
Scores is Json

pub fn Scores.record(edit self, name: Str, hauls: Int) {
  // A worse game never replaces a better one, and the other levels keep theirs.
  claim @best.get(name) == min(hauls, old @best.get(name) else hauls)
  claim every other, best in old @best { other == name or @best.get(other) == best }

  @best[name] = min(hauls, @best.get(name) else hauls)
}

// A level that hasn't been finished has no stars.
pub fn Scores.stars(self, level: Level) -> Int { level.stars(@best.get(level.name) else return 0) }

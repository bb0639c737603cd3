// The fewest hauls in which the player has finished each level.
import json { Json }
import ./game { Game }
import ./level { Level }

// A level goes by its name, so that levels can be added or reordered. What's saved may have been
// written by hand, so other files can read it only through `best_at`.
pub type Scores { best: Map<Text, Int> = Map() }
pub Scores is Json

pub fn Scores.new() -> Scores { Scores {} }

pub fn from_text(text: Str) -> Scores? { json.try_decode<Scores>(text) else return salvage(text) }

// Reads each entry by itself, and leaves out any that isn't a whole number. A strict parser would
// refuse them all for one name that's repeated, or for half of a character.
fn salvage(text: Str) -> Scores? {
  options = json.Options { allow_duplicates: true, keep_deeper_raw: true }
  document = json.parse_with(json.make_strict(text, :null), options) catch _ { return none }
  var best = Map<Text, Int>()
  for entry in try document.at("best").as_object() {
    hauls = entry.value.decode<Int>() catch _ { continue }
    best[entry.name] = hauls
  }

  Scores { best }
}

// No game can beat par, so a score below it counts as none.
pub fn Scores.best_at(self, level: Level) -> Int? {
  claim if result is some(hauls) { hauls >= level.par and @best.get(level.name) == hauls }
  claim if @best.get(level.name) is some(hauls) and hauls >= level.par { result == hauls }

  hauls = try @best.get(level.name)
  if hauls >= level.par { hauls } else { none }
}

pub fn Scores.record(edit self, level: Level, game: Game) {
  // This is the one way to add a score, so only a finished nest gets one.
  proved require game.nest() is not none

  // A worse game never replaces a better one, and the other levels keep theirs.
  claim @best.get(level.name) == min(game.hauls, old @best_at(level) else game.hauls)
  claim every other, best in old @best { other == level.name or @best.get(other) == best }
  claim every other, _ in @best { other == level.name or (old @best).has(other) }

  // Whatever was saved before, a finished game leaves a score that's at least as good.
  claim if game.hauls >= level.par { @best_at(level) is some(best) and best <= game.hauls }

  @best[level.name] = min(game.hauls, @best_at(level) else game.hauls)
}

// A level that hasn't been finished has no stars.
pub fn Scores.stars(self, level: Level) -> Int {
  claim result == if @best_at(level) is some(hauls) { level.stars(hauls) } else { 0 }
  claim (result == 3) == (@best.get(level.name) == level.par)

  level.stars(@best_at(level) else return 0)
}

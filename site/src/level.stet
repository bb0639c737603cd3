// One puzzle, and how a finished one is marked.
import ./branch { Branch }
import ./game { Colony, Game }
import ./hex { Cell }
import ./leaf { Leaf }

pub data Level {
  name: Text,
  lesson: Text,
  colony: Colony,
  // The fewest hauls that can make a nest.
  par: Int,
  leaves: List<Leaf>,
  // Up to four cells that a leaf can reach. With the leaves as they grew, they mark how far any can
  // go to the west, east, north and south. The picture leaves room for them, and camera.tests fails
  // if one is missing.
  outskirts: List<Cell> = [],
}

pub fn Level.start(self) -> Game {
  Game(@colony, Branch.of(@leaves) else panic("the leaves of {@name} overlap"))
}

// A nest earns three stars at par, two for up to two hauls more, and otherwise one.
pub fn Level.stars(self, hauls: Int) -> Int {
  claim 1 <= result <= 3
  claim (result == 3) == (hauls <= @par) and (result == 1) == (hauls > @par + 2)

  if hauls <= @par { 3 } else if hauls - 2 <= @par { 2 } else { 1 }
}

// The grid that the leaves lie on. Its cells are hexagons, so two cells either share an edge or
// don't meet at all, and nothing can slip between two corners.

// A cell, or the way from one cell to another. `q` counts to the east, and `r` to the southeast.
pub data Cell { q: Int = 0, r: Int = 0 }

pub table Direction | q: Int | r: Int {
  east              | 1      | 0
  southeast         | 0      | 1
  southwest         | -1     | 1
  west              | -1     | 0
  northwest         | 0      | -1
  northeast         | 1      | -1
}

pub table opposite(direction: Direction) -> Direction {
  :east      => :west
  :southeast => :northwest
  :southwest => :northeast
  :west      => :east
  :northwest => :southeast
  :northeast => :southwest
}

claim every way: Direction { opposite(way).q == -way.q and opposite(way).r == -way.r }

pub fn Cell.plus(self, other: Cell) -> Cell { Cell { q: @q + other.q, r: @r + other.r } }
pub fn Cell.minus(self, other: Cell) -> Cell { Cell { q: @q - other.q, r: @r - other.r } }

pub fn Cell.step(self, direction: Direction, count: Int = 1) -> Cell {
  Cell { q: @q + direction.q * count, r: @r + direction.r * count }
}

// The fewest steps that lead here from the origin.
pub fn Cell.notches(self) -> Int {
  claim result * 2 == @q.abs() + @r.abs() + (@q + @r).abs()

  max(max(@q.abs(), @r.abs()), (@q + @r).abs())
}

pub fn Cell.touches(self, other: Cell) -> Bool {
  claim result == any way: Direction { other.q == @q + way.q and other.r == @r + way.r }

  other.minus(self).notches() == 1
}

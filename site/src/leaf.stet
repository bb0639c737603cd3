// One leaf on its springy stem.
import ./hex { Cell, Direction }

// `stiffness` is the stem's at rest, and `reach` is the most notches that it can bend.
pub table Age | stiffness: Int | reach: Int {
  young       | 1              | 3
  grown       | 2              | 2
  old         | 4              | 1
}

// The other claims take a stem's reach from the table, so this one pins the table.
claim Age.young.reach == 3 and Age.grown.reach == 2 and Age.old.reach == 1

pub data Leaf {
  age: Age,
  // The cells that it covers when its stem is straight, from the stem to the tip.
  spine: List<Cell>,
  // How far it is from there now.
  bend: Cell = Cell {},
  // The bend that silk holds it at, which it springs back to when the ants let go.
  held_bend: Cell = Cell {},
}

// A leaf that starts at (q, r), and grows a cell in each of the directions.
pub fn Leaf.new(age: Age, q: Int, r: Int, growth: [Direction]) -> Leaf {
  var tip = Cell { q, r }
  var spine: List<Cell> = [tip]
  for direction in growth {
    tip = tip.step(direction)
    spine.push(tip)
  }

  Leaf { age, spine }
}

// A stem gets stiffer as it bends, which is why a long haul bends both sides.
pub fn Leaf.stiffness(self) -> Int {
  claim result == stem_stiffness(self)

  @age.stiffness + @bend.notches()
}

// One, two or four by its age, and one more for each notch that it's bent.
pub spec fn stem_stiffness(leaf: Leaf) -> Int {
  at_rest = match leaf.age {
    :young => 1
    :grown => 2
    :old => 4
  }

  at_rest + notches_bent(leaf)
}

pub spec fn notches_bent(leaf: Leaf) -> Int {
  (leaf.bend.q.abs() + leaf.bend.r.abs() + (leaf.bend.q + leaf.bend.r).abs()) / 2
}

pub fn Leaf.cells(self) -> List<Cell> { @spine.map(cell => cell.plus(@bend)) }

pub fn Leaf.covers(self, cell: Cell) -> Bool { @spine.has(cell.minus(@bend)) }

// Some leaf covers the cell at (q, r).
pub spec fn has_leaf(leaves: [Leaf], q: Int, r: Int) -> Bool {
  any leaf in leaves {
    any cell in leaf.spine { cell.q + leaf.bend.q == q and cell.r + leaf.bend.r == r }
  }
}

// Whether two leaves would share no cell if they had these bends.
pub fn are_apart(a: Leaf, a_bend: Cell, b: Leaf, b_bend: Cell) -> Bool {
  claim result == spines_miss(a.spine, b.spine, a_bend.q - b_bend.q, a_bend.r - b_bend.r)

  offset = a_bend.minus(b_bend)
  a.spine.all(cell => not b.spine.has(cell.plus(offset)))
}

// No cell of `a`, when it's moved by (q, r), is a cell of `b`.
pub spec fn spines_miss(a: [Cell], b: [Cell], q: Int, r: Int) -> Bool {
  every x in a {
    every y in b { x.q + q != y.q or x.r + r != y.r }
  }
}

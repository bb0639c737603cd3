// The rules move a leaf by whole notches. In the picture, it follows on a spring.
import ../branch { Branch, Spot }
import ../game { Pull }
import ../point { Point, center_of, heading }

// Every leaf has the same spring, so that stitched ones keep together on the way.
const spring_strength = 170.0
const spring_damping = 12.0
const longest_step = 0.008

data Spring { shift: Point = Point {}, speed: Point = Point {} }

// `seam_ages` has the seconds since each seam was stitched.
pub type Motion {
  pub readonly seconds: F64,
  springs: List<Spring>,
  pub readonly seam_ages: List<F64>,
}

// A picture of the branch in which everything has come to rest.
pub fn Motion.new(branch: Branch) -> Motion {
  Motion {
    seconds: 0.0,
    springs: branch.leaves.map(leaf => Spring { shift: center_of(leaf.bend) }),
    seam_ages: branch.seams.map(_ => 60.0),
  }
}

pub fn Motion.advance(edit self, branch: Branch, seconds: F64) {
  @seconds += seconds
  @seam_ages = List.filled_by(branch.seams.size, i => (@seam_ages.get(i) else 0.0) + seconds)

  steps = (seconds / longest_step).ceil().to_int_clamped(1, 100)
  for i, leaf in branch.leaves {
    for _ in 0..steps {
      @springs[i].follow(center_of(leaf.bend), seconds / F64(steps))
    }
  }
}

fn Spring.follow(edit self, target: Point, seconds: F64) {
  @speed += ((target - @shift) * spring_strength - @speed * spring_damping) * seconds
  @shift += @speed * seconds
}

// Jerks a side that the ants have failed to move.
pub fn Motion.tug(edit self, branch: Branch, pull: Pull) {
  for i in 0..branch.leaves.size {
    if branch.are_one_side(i, pull.leaf) { @springs[i].speed += heading(pull.direction) * 240.0 }
  }
}

// How far from where it grew a leaf is drawn.
pub fn Motion.shift(self, leaf: Size) -> Point { @springs[leaf].shift }

pub fn Motion.place(self, branch: Branch, spot: Spot) -> Point {
  center_of(branch.leaves[spot.leaf].spine[spot.part]) + @shift(spot.leaf)
}

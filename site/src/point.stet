// Places in the picture, where y points down and neighboring cells are `pitch` apart.
import ./hex { Cell, Direction }

pub const pitch = 60.0

const row_height = pitch * 3.0.sqrt() / 2.0

pub data Point { x: F64 = 0.0, y: F64 = 0.0 }
pub Point is vector

pub fn center_of(cell: Cell) -> Point {
  Point { x: (F64(cell.q) + F64(cell.r) / 2.0) * pitch, y: F64(cell.r) * row_height }
}

// The way that a direction points, with a length of one.
pub fn heading(direction: Direction) -> Point { center_of(Cell {}.step(direction)).unit() }

pub fn at_angle(radians: F64) -> Point { Point { x: radians.cos(), y: radians.sin() } }

pub fn Point.length(self) -> F64 { @x.hypot(@y) }
pub fn Point.angle(self) -> F64 { @y.atan2(@x) }
pub fn Point.distance(self, other: Point) -> F64 { (other - self).length() }

pub fn Point.unit(self) -> Point {
  if @length() == 0.0 { self } else { self / @length() }
}

// Turned a quarter of the way round, clockwise.
pub fn Point.across(self) -> Point { Point { x: -@y, y: @x } }

// The point that's this fraction of the way to the other.
pub fn Point.toward(self, other: Point, fraction: F64) -> Point { self + (other - self) * fraction }

// How far it is to the nearest point on the line from a to b.
pub fn Point.distance_to_line(self, a: Point, b: Point) -> F64 {
  (way, offset) = ((b - a).unit(), self - a)
  along = (offset.x * way.x + offset.y * way.y).clamp(0.0, a.distance(b))
  @distance(a + way * along)
}

// Evenly timed points along a cubic Bézier curve, with both of its ends.
pub fn curve(a: Point, b: Point, c: Point, d: Point, steps: Size = 16) -> List<Point> {
  List.filled_by(steps + 1, i => {
    t = F64(i) / F64(steps)
    middle = b.toward(c, t)
    a.toward(b, t).toward(middle, t).toward(middle.toward(c.toward(d, t), t), t)
  })
}

// The way that a line of points runs at one of them.
pub fn tangent(line: [Point], at: Size) -> Point {
  (line[min(at + 1, line.size - 1)] - line[max(at - 1, 0)]).unit()
}

// Draws the seams.
import ../point { Point }
import ./ant
import ./pen { Pen, line }

const weaving_seconds = 0.9
const thread_count = 11

// The thread that has been woven so far between two cells, given their centers.
fn thread(a: Point, b: Point, age: F64) -> List<Point> {
  (middle, way) = (a.toward(b, 0.5), (b - a).unit())
  turns = List.filled_by(thread_count + 1, i => {
    along = F64(i) / F64(thread_count) - 0.5
    span = (21.0 - 26.0 * along * along) * if i % 2 == 0 { 1.0 } else { -1.0 }
    middle + way * span + way.across() * (along * 32.0)
  })

  woven = age / weaving_seconds * F64(thread_count)
  done = woven.to_int_clamped(0, thread_count)
  if done == thread_count { return turns }
  turns[..done + 1] + [turns[done].toward(turns[done + 1], woven - F64(done))]
}

pub fn draw_seam(pen: Pen, a: Point, b: Point, age: F64) {
  points = thread(a, b, age)
  line(pen, points, "rgb(10 30 20 / 0.3)", 4.0)
  line(pen, points, "rgb(255 255 250 / 0.3)", 6.0)
  line(pen, points, "#fffef6", 1.6)
  if age < weaving_seconds {
    draw_weaver(pen, points[points.size - 1], (b - a).unit().across(), age)
  }
}

// An ant holds a larva in its jaws, and swings it from edge to edge like a shuttle.
fn draw_weaver(pen: Pen, thread_end: Point, way: Point, age: F64) {
  ant.draw(pen, ant.worker, thread_end + way * 22.0, (-way).angle(), age * 40.0)
  ant.draw_larva(pen, thread_end + way * 5.0, way.angle())
}

// Fits a level into a canvas of any size.
import ./hex { Cell }
import ./level { Level }
import ./point { Point, center_of, pitch }

// The box round the centers of some cells.
pub data Frame { middle: Point, half: Point }

// It holds every cell that a leaf can be hauled to, so the picture never has to move.
pub fn frame_of(level: Level) -> Frame {
  Frame(level.leaves.flat_map(leaf => leaf.cells()) + level.outskirts)
}

pub fn Frame.new(cells: [Cell]) -> Frame {
  centers = cells.map(center_of)
  var low = centers[0], high = centers[0]
  for center in centers {
    low = Point { x: min(low.x, center.x), y: min(low.y, center.y) }
    high = Point { x: max(high.x, center.x), y: max(high.y, center.y) }
  }

  Frame { middle: low.toward(high, 0.5), half: (high - low) / 2.0 }
}

// `origin` is where the picture's (0, 0) is on the canvas, and `zoom` is pixels to a unit.
pub data Camera { origin: Point, zoom: F64 }

const largest_zoom = 1.6

pub fn Camera.new(frame: Frame, size: Point) -> Camera {
  // A small screen can't spare much room for the boughs.
  margin = pitch * if min(size.x, size.y) < 520.0 { 1.1 } else { 2.25 }
  fit = min(size.x / (frame.half.x + margin), size.y / (frame.half.y + margin)) / 2.0
  zoom = fit.clamp(0.01, largest_zoom)
  Camera { origin: size / 2.0 - frame.middle * zoom, zoom }
}

pub fn Camera.to_canvas(self, place: Point) -> Point { @origin + place * @zoom }
pub fn Camera.to_picture(self, pixel: Point) -> Point { (pixel - @origin) / @zoom }

import ./levels
import ./model_search { reachable_cells }
import ./samples { first_hundred, surveyed_cells }
import ./wild_name { Scale }

test "every leaf is in view wherever it can be hauled, on a phone and on a desktop" {
  set_time_limit(120s)
  level = levels.all[each(0..levels.all.size)]
  check_in_view(level, reachable_cells(level))
}

test "a wild branch's leaves are in view wherever they can be hauled" {
  set_time_limit(300s)
  for level in first_hundred(Scale.all[each(0..3)]) { check_in_view(level, surveyed_cells(level)) }
}

fn check_in_view(level: Level, cells: Set<Cell>) {
  expect level.outskirts.size <= 4 and level.outskirts.all(cell => cells.has(cell))
  expect frame_of(level) == Frame(cells.keys())
  for (width, height) in [
    (320.0, 300.0), (390.0, 500.0), (208.0, 320.0), (492.0, 256.0), (1560.0, 1000.0),
  ] {
    camera = Camera(frame_of(level), Point { x: width, y: height })
    edge = camera.zoom * pitch
    for cell in cells {
      pixel = camera.to_canvas(center_of(cell))
      expect edge <= pixel.x <= width - edge and edge <= pixel.y <= height - edge
      expect camera.to_picture(pixel).distance(center_of(cell)) < 0.001
    }
  }
}

import codec
import test_tabs { BrowserTab, css, wait }
import ../camera { Camera }
import ../helpers { open_level, open_wild }
import ../hex { Direction }
import ../leaf { Age }
import ../levels
import ../model_search { reachable_cells }
import ../point { heading }
import ../samples { first_hundred, first_seam, surveyed_cells }
import ../wild
import ../wild_name { Scale, WildName }
import ./foliage { colors_of }

with test_tabs

data Phone { tab: BrowserTab, camera: Camera }

fn on_phone(tab: BrowserTab, level: Level) -> Phone {
  tab.resize(390, 800)
  wait(200ms)
  box = tab.bounding_box(css("#branch"))

  // A hidden tab draws no more frames, which makes its pixels much quicker to read.
  tab.hide()
  Phone { tab, camera: Camera(frame_of(level), Point { x: box.width, y: box.height }) }
}

fn brightness(r: Int, g: Int, b: Int) -> Int { (30 * r + 59 * g + 11 * b) / 100 }

fn Phone.brightness_at(self, place: Point) -> Int {
  pixel = @camera.to_canvas(place)
  color = @tab.color_at(css(".stage canvas:first-child"), pixel.x, pixel.y)
  brightness(color.r, color.g, color.b)
}

fn edge_of(cell: Cell, way: Direction) -> Point { center_of(cell) + heading(way) * (pitch / 2.0) }

// A line is plain if it's this much brighter than the ground, out of 255.
const plain = 25

test "the cells of the first gap can be counted on a phone" {
  phone = on_phone(open_level(first_seam), first_seam)
  for q in 0..=2 {
    cell = Cell { q, r: -1 }
    expect phone.brightness_at(edge_of(cell, :east)) - phone.brightness_at(center_of(cell)) >= plain
  }
}

fn leaf_brightness(age: Age) -> Int {
  color = codec.from_hex(colors_of(age).light[1..]) else panic("a leaf's color isn't in hex")
  brightness(color[0], color[1], color[2])
}

test "on a phone, the grid is plain wherever a leaf can go, and quieter than any leaf" {
  set_time_limit(300s)
  level = levels.all[each(0..levels.all.size)]
  check_grid(open_level(level), level)
}

test "on a phone, a wild branch's grid is plain wherever a leaf can go, and quieter than any leaf" {
  set_time_limit(300s)
  name = WildName { scale: Scale.all[each(0..3)], number: each(1, 270_109) }
  check_grid(open_wild(name.ending()), wild.grow(name))
}

fn check_grid(tab: BrowserTab, level: Level) {
  cells = reachable_cells(level)
  phone = on_phone(tab, level)
  for cell in cells {
    ground = phone.brightness_at(center_of(cell))
    for way in [Direction.east, :southeast, :southwest] {
      if not cells.has(cell.step(way)) { continue }
      line = phone.brightness_at(edge_of(cell, way))
      expect line - ground >= plain
      expect Age.all.all(age => line < leaf_brightness(age))
    }
  }
}

test "the grid is at full strength wherever a wild branch's leaves can go" {
  set_time_limit(300s)
  for level in first_hundred(Scale.all[each(0..3)]) {
    (frame, cells) = (frame_of(level), surveyed_cells(level))
    expect cells.all(cell => cell.q.abs() <= 12 and cell.r.abs() <= 8)
    expect cells.all(cell => grid_strength(frame, center_of(cell)) == 1.0)
  }
}

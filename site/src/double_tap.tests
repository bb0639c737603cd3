import test_tabs { BrowserTab, css, wait }
import ./helpers {
  choose_level, figures, heading, notice, open_game, open_phone, pixel_of, press_all,
}
import ./hex { Cell }
import ./point { Point, center_of }
import ./sound { Silence, Speaker }

with test_tabs, Speaker = Silence {}

type Tool = finger | mouse

// Taps or clicks whatever is at this place in the window.
fn hit(tab: BrowserTab, tool: Tool, place: Point) {
  (target, at) = target_at(tab, place)
  match tool {
    :finger => {
      tab.finger_down(target, at.x, at.y)
      tab.finger_up()
    }
    :mouse => {
      tab.point_at(target, at.x, at.y)
      tab.pointer_down()
      tab.pointer_up()
    }
  }
}

// An open dialog covers the window, with its backdrop.
fn target_at(tab: BrowserTab, place: Point) -> (Text, Point) {
  target = css(if tab.count(css("dialog")) > 0 { "dialog" } else { "html" })
  box = tab.bounding_box(target)
  (target, place - Point { x: box.x, y: box.y })
}

fn hit_twice(tab: BrowserTab, tool: Tool, place: Point) {
  hit(tab, tool, place)
  wait(150ms)
  hit(tab, tool, place)
}

test "a double tap on a tile doesn't stitch the game that it opens, but a later tap does" {
  set_time_limit(120s)
  tab = open_phone(390, 800)
  choose_level(tab, 1)
  press_all(tab, "right a")
  choose_level(tab, 0)
  tab.click("Branches")
  (notes, place) = (Speaker.pluck.calls.size, Point { x: 236.0, y: 361.0 })
  hit_twice(tab, :finger, place)
  expect heading(tab).ends_with("Three Walls") and figures(tab) == ["0", "1", "0", "2"]
  expect notice(tab) == "The edges meet. Stitch them, or they'll spring back."
  expect Speaker.pluck.calls.size == notes

  wait(1s)
  hit(tab, :finger, place)
  expect figures(tab)[1] == "0"
}

test "a double click on a tile doesn't haul, but one on a chain hauls twice" {
  set_time_limit(120s)
  tab = open_game()
  tab.resize(1280, 720)
  choose_level(tab, 9)
  for _ in 0..10 { tab.press("right") }
  choose_level(tab, 0)
  tab.click("Branches")
  (target, at) = target_at(tab, Point { x: 965.0, y: 455.0 })
  tab.point_at(target, at.x, at.y)
  tab.double_click(target)
  for _ in 0..2 {
    expect notice(tab).starts_with("The chain runs from D northwest to C.")
    expect figures(tab)[3] == "0"
    tab.reload()
  }

  choose_level(tab, 0)
  tab.press("right")
  middle = pixel_of(tab, 0, center_of(Cell { q: 1, r: -1 }))
  tab.point_at(css("#branch"), middle.x, middle.y)
  tab.double_click(css("#branch"))
  expect figures(tab)[3] == "2"
}

import test_tabs { BrowserTab, css, wait }
import ./helpers {
  Figures, Silence, choose_level, figures, heading, notice, open_game, open_level, open_phone,
  pixel_of, position, press_all,
}
import ./hex { Cell }
import ./point { Point, center_of }
import ./samples { first_seam, odd_one_out, three_walls }
import ./sound { Speaker }

with test_tabs, Speaker = Silence {}

type Tool = finger | mouse

// Taps or clicks whatever is at this place in the window.
fn hit(tab: BrowserTab, tool: Tool, place: Point) {
  (target, at) = target_at(tab, place)
  match tool {
    :finger => {
      tab.finger_down(target, at.x, at.y)
      tab.finger_up()
    }
    :mouse => {
      tab.point_at(target, at.x, at.y)
      tab.pointer_down()
      tab.pointer_up()
    }
  }
}

// An open dialog covers the window, with its backdrop.
fn target_at(tab: BrowserTab, place: Point) -> (Text, Point) {
  target = css(if tab.count(css("dialog")) > 0 { "dialog" } else { "html" })
  box = tab.bounding_box(target)
  (target, place - Point { x: box.x, y: box.y })
}

fn hit_twice(tab: BrowserTab, tool: Tool, place: Point) {
  hit(tab, tool, place)
  wait(150ms)
  hit(tab, tool, place)
}

test "a double tap on a tile doesn't stitch the game that it opens, but a later tap does" {
  set_time_limit(120s)
  tab = open_phone(390, 800)
  choose_level(tab, three_walls)
  press_all(tab, "right a")
  choose_level(tab, first_seam)
  tab.click("Branches")
  (notes, place) = (Speaker.pluck.calls.size, Point { x: 236.0, y: 361.0 })
  hit_twice(tab, :finger, place)
  expect heading(tab).ends_with("Three Walls")
    and figures(tab) == Figures { ants: "0", silk: "1", chamber: "0", hauls: "2" }
  expect notice(tab) == "The edges meet. Stitch them, or they'll spring back."
  expect Speaker.pluck.calls.size == notes

  wait(1s)
  hit(tab, :finger, place)
  expect figures(tab).silk == "0"
}

test "a double click on a tile doesn't haul, but one on a chain hauls twice" {
  set_time_limit(120s)
  tab = open_game()
  tab.resize(1280, 720)
  choose_level(tab, odd_one_out)
  for _ in 0..10 { tab.press("right") }
  choose_level(tab, first_seam)
  tab.click("Branches")
  (target, at) = target_at(tab, Point { x: 965.0, y: 455.0 })
  tab.point_at(target, at.x, at.y)
  tab.double_click(target)
  for _ in 0..2 {
    expect notice(tab).starts_with("The chain runs from D northwest to C.")
    expect figures(tab).hauls == "0"
    tab.reload()
  }

  choose_level(tab, first_seam)
  tab.press("right")
  middle = pixel_of(tab, first_seam, center_of(Cell { q: 1, r: -1 }))
  tab.point_at(css("#branch"), middle.x, middle.y)
  tab.double_click(css("#branch"))
  expect figures(tab).hauls == "2"
}

fn middle_of(tab: BrowserTab, target: Str) -> Point {
  box = tab.bounding_box(target)
  Point { x: box.x + box.width / 2.0, y: box.y + box.height / 2.0 }
}

// A tap anywhere on the picture gives it the focus, even where it makes no move.
fn all_effects(tab: BrowserTab) -> (Text, Int, Bool) {
  (tab.screen(), Speaker.pluck.calls.size, tab.is_focused(css("#branch")))
}

// Each dialog, with a place at which a tap closes it. The page's own buttons are behind a backdrop.
const ways_out: List<(Text, Text)> = [
  ("Branches", css(".listed li:nth-child(3) button")),
  ("Branches", css(".wild .draws button", text: "Large")),
  ("Branches", "Open"),
  ("Branches", "Close"),
  ("Branches", "Haul"),
  ("How to play", "Close"),
  ("How to play", "Haul all"),
  ("How to play", "Undo"),
  ("How to play", "Branches"),
]

test "however a tap closes a dialog, a second one does nothing to what was behind it" {
  set_time_limit(300s)
  tool = each(Tool.finger, :mouse)
  tab = open_game()
  tab.resize(1280, 720)
  for (dialog, way_out) in ways_out {
    choose_level(tab, first_seam)
    press_all(tab, "r right")
    behind = if tab.is_visible(way_out) { some(middle_of(tab, way_out)) } else { none }
    wait(600ms)
    tab.click(dialog)
    if way_out == "Open" { tab.type("Number", "7") }
    place = behind else middle_of(tab, way_out)
    wait(600ms)
    hit(tab, tool, place)
    wait(300ms)
    expect tab.count(css("dialog")) == 0
    before = all_effects(tab)
    hit(tab, tool, place + Point { x: 6.0, y: 6.0 })
    expect all_effects(tab) == before

    // There was something for it to do.
    wait(300ms)
    hit(tab, tool, place)
    expect all_effects(tab) != before
    tab.press("escape")
  }
}

test "a second tap on Next doesn't let go of the next branch's chain" {
  set_time_limit(120s)
  tab = open_level(three_walls)
  press_all(tab, "right a")
  left = position(tab)
  choose_level(tab, first_seam)
  press_all(tab, "right a s")
  hit_twice(tab, each(Tool.finger, :mouse), middle_of(tab, "Next"))
  expect position(tab) == left
}

// First Seam, with a chain to haul, and How to play over it. Also gives where Haul is.
fn open_help_over_chain() -> (BrowserTab, Point) {
  tab = open_game()
  tab.press("right")
  haul = middle_of(tab, "Haul")
  tab.click("How to play")
  (tab, haul)
}

test "a second tap counts if it's over half a second later, or somewhere else" {
  set_time_limit(120s)
  (pause, aside, hauls) = each((480ms, 0.0, "0"), (520ms, 0.0, "1"), (100ms, 50.0, "3"))
  (tab, haul) = open_help_over_chain()
  hit(tab, :mouse, haul)
  wait(pause)
  hit(tab, :mouse, haul + Point { x: aside })
  expect figures(tab).hauls == hauls
}

test "keys work straight after a double tap, and so does a tap after a key closes a dialog" {
  set_time_limit(120s)
  (tab, haul) = open_help_over_chain()
  hit_twice(tab, :finger, haul)
  tab.press("h")
  tab.press_in("Haul", "enter")
  expect figures(tab).hauls == "2"

  wait(600ms)
  hit(tab, :mouse, haul)
  tab.press_in("How to play", "enter")
  tab.press("escape")
  tab.press("z")
  hit(tab, :mouse, haul)
  expect figures(tab).hauls == "3"
}

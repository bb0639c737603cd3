import test_tabs { BrowserTab, css }
import ./helpers {
  Figures, click_at, drag, figures, notice, open_game, open_phone, pixel_of, point_to, press_all,
}
import ./hex { Cell }
import ./point { center_of }
import ./samples { first_seam }

with test_tabs

// In the first level's top row are the base of leaf A, three open cells, and the tip of leaf B.
const a_base = Cell { q: -1, r: -1 }
const b_tip = Cell { q: 3, r: -1 }

fn top_row(column: F64) -> Point { center_of(a_base) + Point { x: (column + 1.0) * pitch } }

fn has_chain(tab: BrowserTab) -> Bool { tab.is_enabled("Let go") }

test "a level can be finished with the pointer alone" {
  tab = open_game()
  drag(tab, first_seam, a_base, b_tip)
  expect notice(tab).starts_with("The chain runs from A east to B.")
  for _ in 0..3 { click_at(tab, first_seam, top_row(2.0)) }
  expect figures(tab) == Figures { ants: "0", silk: "1", chamber: "2", hauls: "3" }
  click_at(tab, first_seam, top_row(1.5))
  expect notice(tab).starts_with("The queen moves in!")
}

test "a tap on each leaf stretches a chain, and Space then hauls it" {
  tab = open_game()
  click_at(tab, first_seam, center_of(b_tip))
  click_at(tab, first_seam, center_of(a_base))
  expect notice(tab).starts_with("The chain runs from B west to A.")
  tab.press("space")
  expect figures(tab).hauls == "1"
}

test "a drag or a tap that ends in the open does nothing" {
  tab = open_game()
  drag(tab, first_seam, a_base, Cell { q: 1, r: 0 })
  click_at(tab, first_seam, center_of(a_base))
  click_at(tab, first_seam, top_row(1.0))
  click_at(tab, first_seam, center_of(b_tip))
  expect not has_chain(tab) and tab.is_disabled("Undo")
}

test "Escape drops a drag, and so does a change to the leaves" {
  tab = open_game()
  point_to(tab, first_seam, center_of(a_base))
  tab.pointer_down()
  point_to(tab, first_seam, center_of(b_tip))
  press_all(tab, each("escape", "right z"))
  tab.pointer_up()
  expect not has_chain(tab)
}

test "a second drag can't drop a chain that has been hauled" {
  tab = open_game()
  press_all(tab, "right h")
  drag(tab, first_seam, b_tip, Cell { q: 0, r: -1 })
  expect notice(tab) == "The ants are holding a chain. Stitch it or let go first."
}

test "pulling at the chain hauls it" {
  tab = open_game()
  tab.press("right")
  drag(tab, first_seam, Cell { q: 1, r: -1 }, Cell { q: 1, r: 1 })
  expect figures(tab).hauls == "1"
}

test "a second finger doesn't disturb a drag, and a canceled touch stretches nothing" {
  tab = open_phone(900, 560)
  (stage, from, to) = (
    css("#branch"),
    pixel_of(tab, first_seam, center_of(a_base)),
    pixel_of(tab, first_seam, center_of(b_tip)),
  )
  tab.finger_down(stage, from.x, from.y)
  tab.finger_move(stage, to.x, to.y)
  tab.cancel_touch()
  expect not has_chain(tab)

  tab.finger_down(stage, from.x, from.y)
  tab.finger_down(stage, to.x, to.y, finger: 2)
  tab.finger_up(finger: 2)
  expect not has_chain(tab)
  tab.finger_move(stage, to.x, to.y)
  tab.finger_up()
  expect notice(tab).starts_with("The chain runs from A east to B.")
}

// A touch screen on which a finger has dragged from A to B, and is still down.
fn open_mid_drag() -> BrowserTab {
  tab = open_phone(900, 560)
  (from, to) =
    (pixel_of(tab, first_seam, center_of(a_base)), pixel_of(tab, first_seam, center_of(b_tip)))
  tab.finger_down(css("#branch"), from.x, from.y)
  tab.finger_move(css("#branch"), to.x, to.y)
  tab
}

test "a drag goes on when the browser cancels some other touch, such as a palm" {
  tab = open_mid_drag()
  tab.fire_event(css("#branch"), "pointercancel")
  tab.finger_up()
  expect notice(tab).starts_with("The chain runs from A east to B.")
}

type Intrusion = press_and_lift | slide | canceled | mouse_move | mouse_click

fn intrude(tab: BrowserTab, intrusion: Intrusion) {
  (stage, on_a) = (css("#branch"), pixel_of(tab, first_seam, center_of(a_base)))
  match intrusion {
    :press_and_lift | :slide => {
      tab.finger_down(stage, on_a.x, on_a.y, finger: 2)
      if intrusion == :slide { tab.finger_move(stage, on_a.x + 90.0, on_a.y, finger: 2) }
      tab.finger_up(finger: 2)
    }
    :canceled => tab.fire_event(stage, "pointercancel")
    :mouse_move => point_to(tab, first_seam, center_of(Cell {}))
    :mouse_click => click_at(tab, first_seam, center_of(b_tip))
  }
}

test "whatever other pointers do, a drag ends as its own finger ends it" {
  set_time_limit(120s)
  intrusion = Intrusion.all[each(0..Intrusion.all.size)]
  tab = open_mid_drag()
  intrude(tab, intrusion)
  expect not has_chain(tab)
  tab.finger_up()
  expect notice(tab).starts_with("The chain runs from A east to B.")
}

test "a tap on a leaf can't drop a chain that has been hauled" {
  tab = open_game()
  press_all(tab, "right h")
  click_at(tab, first_seam, center_of(Cell { q: 3, r: 1 }))
  expect notice(tab) == "The ants are holding a chain. Stitch it or let go first."
  expect figures(tab) == Figures { ants: "0", silk: "1", chamber: "0", hauls: "1" }
}

test "a finished nest takes no drags" {
  tab = open_game()
  press_all(tab, "right h h h s")
  drag(tab, first_seam, Cell { q: 0, r: 0 }, Cell { q: 3, r: 0 })
  expect notice(tab).starts_with("The queen moves in!")
}

import test_tabs { BoundingBox, BrowserTab, css, wait }
import ./helpers { heading, notice, open_phone, pixel_in, press_all }
import ./hints { hint }
import ./point { center_of }
import ./wild
import ./wild_name { WildName }

with test_tabs

const windows = [(375, 553), (320, 568)]

// All that a player reads or presses, but for the picture.
const parts = ".heading h2, .heading p, .supplies div, .notice p, .result, main button"

fn is_within(box: BoundingBox, width: Int, height: Int) -> Bool {
  box.x >= 0.0
    and box.x + box.width <= F64(width)
    and box.y >= 0.0
    and box.y + box.height <= F64(height)
}

// The page doesn't scroll, and no part of it is cut off or lies over another.
fn check_in_view(tab: BrowserTab, width: Int, height: Int) {
  picture = tab.bounding_box(css("#branch"))
  expect picture.height >= 200.0
  expect is_within(tab.bounding_box(css("html")), width, height)
  expect not tab.overflows_horizontally(css("html, {parts}"))
  boxes = tab.bounding_boxes(css(parts)) + [picture]
  for i, box in boxes {
    expect is_within(box, width, height)
    expect not boxes[..i].any(other => other.overlaps(box))
  }
}

test "a short phone has all of a wild branch in view, with a hint" {
  set_time_limit(120s)
  (width, height) = windows[each(0..2)]
  tab = open_phone(width, height, address: "/#medium-270109")
  expect heading(tab) == "Medium 270109"
  press_all(tab, "right t")
  _ = hint(tab)
  check_in_view(tab, width, height)
  for label in [
    "Copy link", "Branches", "How to play", "Sound", "Haul", "Haul all", "Let go", "Undo",
    "Restart", "Hint", wild.lesson,
  ] {
    expect tab.is_visible(label)
  }

  expect tab.texts(css(".moves button"))[2].starts_with("Stitch")
  expect tab.texts(css(".supplies dt")) == ["Ants", "Silk", "Chamber", "Hauls"]
  wait(200ms)
  level = wild.grow(WildName { scale: :medium, number: 270_109 })
  for leaf in level.leaves {
    pixel = pixel_in(tab, level, center_of(leaf.spine[1]))
    expect tab.color_at(css("#branch"), pixel.x, pixel.y).a == 255
  }
}

test "a short phone has a finished nest in view, and its picture hasn't moved" {
  set_time_limit(120s)
  (width, height) = windows[each(0..2)]
  tab = open_phone(width, height)
  picture = tab.bounding_box(css("#branch"))
  press_all(tab, "right a s")
  expect notice(tab) == "The queen moves in! You closed 2 cells in 3 hauls."
  expect tab.count(css(".result .earned")) == 3 and tab.is_visible("Next")
  expect tab.bounding_box(css("#branch")) == picture
  check_in_view(tab, width, height)
}

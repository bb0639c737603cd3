import test_tabs { BoundingBox, BrowserTab, css, wait }
import ./attempt { Attempt }
import ./helpers { has_leaves_of, heading, hint, notice, open_phone, press_all }
import ./kept
import ./levels
import ./model_search { every_position }
import ./player { follow_hints, play_through }
import ./saved
import ./wild
import ./wild_name { Scale, WildName }
import ./words

with test_tabs

const windows = [(375, 553), (320, 568)]

// All that a player reads or presses, but for the picture.
const parts = ".heading h2, .heading p, .supplies div, .notice p, .result, main button"

fn is_within(box: BoundingBox, width: Int, height: Int) -> Bool {
  box.x >= 0.0
    and box.x + box.width <= F64(width)
    and box.y >= 0.0
    and box.y + box.height <= F64(height)
}

// The page doesn't scroll, and no part of it is cut off or lies over another.
fn check_in_view(tab: BrowserTab, width: Int, height: Int) {
  picture = tab.bounding_box(css("#branch"))
  expect picture.height >= 200.0
  expect is_within(tab.bounding_box(css("html")), width, height)
  expect not tab.overflows_horizontally(css("html, {parts}"))
  boxes = tab.bounding_boxes(css(parts)) + [picture]
  for i, box in boxes {
    expect is_within(box, width, height)
    expect not boxes[..i].any(other => other.overlaps(box))
  }
}

test "a short phone has all of a wild branch in view, with a hint" {
  set_time_limit(120s)
  (width, height) = windows[each(0..2)]
  tab = open_phone(width, height, address: "/#medium-270109")
  expect heading(tab) == "Medium 270109"
  press_all(tab, "right t")
  _ = hint(tab)
  check_in_view(tab, width, height)
  for label in [
    "Copy link", "Branches", "How to play", "Sound", "Haul", "Haul all", "Let go", "Undo",
    "Restart", "Hint", wild.lesson,
  ] {
    expect tab.is_visible(label)
  }

  expect tab.texts(css(".moves button"))[2].starts_with("Stitch")
  expect tab.texts(css(".supplies dt")) == ["Ants", "Silk", "Chamber", "Hauls"]
  wait(200ms)
  expect has_leaves_of(tab, wild.grow(WildName { scale: :medium, number: 270_109 }))
}

test "a short phone has a finished nest in view, and its picture hasn't moved" {
  set_time_limit(120s)
  (width, height) = windows[each(0..2)]
  tab = open_phone(width, height)
  picture = tab.bounding_box(css("#branch"))
  press_all(tab, "right a s")
  expect notice(tab) == "The queen moves in! You closed 2 cells in 3 hauls."
  expect tab.count(css(".result .earned")) == 3 and tab.is_visible("Next")
  expect tab.bounding_box(css("#branch")) == picture
  check_in_view(tab, width, height)
}

// The ticket's windows, and those on each side of the height at which the layout changes.
fn check_each_window(tab: BrowserTab) -> List<BoundingBox> {
  [(375, 553), (320, 568), (320, 671), (320, 672)].map(((width, height)) => {
    tab.resize(width, height)
    check_in_view(tab, width, height)
    tab.bounding_box(css("#branch"))
  })
}

test "so does every branch, and the longest notice that it can give doesn't move its picture" {
  set_time_limit(300s)

  // These have the widest names of their sizes.
  group = levels.all + Scale.all.map(scale => wild.grow(WildName { scale, number: 888_888 }))
  level = group[each(0..group.size)]
  tab = open_phone(320, 568)
  tab.store(:local, "level", "\"{level.name}\"")
  tab.reload()
  expect heading(tab).ends_with(level.name)
  pictures = check_each_window(tab)

  wordiest = every_position(level).max_by(position => words.situation(position.game).size)
    else panic("a level has at least its start")
  attempt = Attempt.replay(level.start(), wordiest.moves) else panic("the model's move was refused")
  tab.store(:local, saved.key_of(level), kept.to_text(level, attempt))
  tab.reload()
  _ = heading(tab)
  expect notice(tab) == words.situation(wordiest.game)
  expect check_each_window(tab) == pictures
}

test "so do the last of the 15 and a wild branch, after their nests" {
  set_time_limit(120s)
  last = play_through(levels.all[levels.all.size - 1])
  expect last.is_visible("Scores")
  _ = check_each_window(last)
  last.close()

  tab = open_phone(320, 568, address: "/#medium-888888")
  _ = heading(tab)
  pictures = check_each_window(tab)
  tab.resize(320, 568)
  _ = follow_hints(tab, WildName { scale: :medium, number: 888_888 })
  expect tab.is_visible("Next") and check_each_window(tab) == pictures
}

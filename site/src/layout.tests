// What style.css gives each size of window.
import test_tabs { BoundingBox, BrowserTab, css, role, wait }
import ./attempt { Attempt }
import ./helpers {
  has_leaves_of, heading, hint, notice, open_game, open_level, open_phone, open_wild, press_all,
}
import ./kept
import ./keys
import ./levels
import ./model_search { every_position }
import ./player { follow_hints, play_through }
import ./samples { first_seam, royal_chamber }
import ./saved
import ./wild
import ./wild_name { Scale, WildName }
import ./words

with test_tabs

test "the title makes way in a short window, and a wide one loses the branch's number too" {
  tab = open_game()
  for (width, height, has_title, has_number) in [
    (320, 671, false, true), (320, 672, true, true), (900, 543, false, false),
    (900, 544, true, true),
  ] {
    tab.resize(width, height)
    expect tab.is_visible("Ants Pull the Leaves Together") == has_title
    expect tab.is_visible("Branch 1 of 15") == has_number
  }
}

test "the panel has the three kinds of leaf only in a tall window" {
  tab = open_game()
  for (height, has_legend) in [(703, false), (704, true)] {
    tab.resize(900, height)
    for kind in ["young", "grown", "old"] {
      expect tab.is_visible(css(".legend .leaf-{kind}")) == has_legend
    }
  }
}

test "the four moves fit a narrow phone and the panel, and Next never takes Stitch's place" {
  set_time_limit(120s)
  width = each(320, 900)
  tab = open_game()
  tab.resize(width, 640)
  boxes = tab.bounding_boxes(css(".moves button"))
  press_all(tab, "right a")
  labels: List<Text> = ["Haul", "Haul all", "Stitch A to B", "Let go"]
  expect tab.texts(css(".moves button")) == labels
  expect tab.bounding_boxes(css(".moves button")) == boxes
  for i, box in boxes {
    expect not tab.overflows_horizontally(labels[i])
    expect box.width >= 44.0 and box.x >= 0.0 and box.x + box.width <= F64(width)
    expect box.y == boxes[0].y and boxes[..i].all(other => not other.overlaps(box))
  }

  tab.press("s")
  expect not tab.bounding_box("Next").overlaps(boxes[2]) and not tab.overflows_horizontally("Next")
}

test "the four moves fit a narrow touch screen, under a hint" {
  set_time_limit(120s)
  tab = open_phone(320, 640)
  press_all(tab, "right t")
  _ = hint(tab)
  tab.tap("Haul all")
  expect hint(tab) == "Hint: stitch A to B."
  for label in ["Haul", "Haul all", "Stitch A to B", "Let go"] {
    expect tab.is_visible(label) and not tab.overflows_horizontally(label)
  }

  expect not tab.overflows_horizontally(css("html"))
}

test "the page fits a phone, and its picture stays put as the notice changes" {
  tab = open_game()
  tab.resize(360, 680)
  stage = tab.bounding_box(css("#branch"))
  press_all(tab, "right h")
  expect tab.bounding_box(css("#branch")) == stage and stage.height > 280.0
  tools = tab.bounding_box(css(".tools"))
  expect not tab.overflows_horizontally(css("html")) and tools.y + tools.height <= 680.0
}

test "the help lists the keys in a window that fills half of a screen" {
  tab = open_game()
  tab.resize(768, 864)
  tab.click("How to play")
  expect tab.is_visible("Stretch the next chain")
}

test "the branch can be seen in half of a phone's screen" {
  tab = open_game()
  tab.resize(360, 330)
  expect tab.bounding_box(css("#branch")).width == 360.0
}

// The sizes lie on both sides of each width and height at which the layout changes.
test "a window of any size has the branch, the buttons and the list of keys" {
  set_time_limit(120s)
  width = each(320, 440, 559, 560, 831, 832, 1920)
  tab = open_game()
  for height in [180, 330, 543, 544, 703, 704, 1100] {
    tab.resize(width, height)
    stage = tab.bounding_box(css("#branch"))
    expect stage.width >= 200.0 and stage.height >= 200.0
    expect not tab.overflows_horizontally(css("html"))
    buttons = tab.bounding_boxes(css(".controls button, .menu button"))
    expect buttons.size == 10
    expect buttons.all(button => button.width > 0.0 and not button.overlaps(stage))

    tab.click("How to play")
    expect keys.commands.all(command => tab.is_visible(css(".help dt", text: command.label)))
    expect not tab.overflows_horizontally(css(".help"))
    tab.press("escape")
  }
}

test "a window of any size has a wild branch and its Copy link" {
  set_time_limit(120s)
  tab = open_wild("medium-888888")
  for (width, height) in [(320, 330), (320, 600), (559, 543), (844, 390), (1920, 1100)] {
    tab.resize(width, height)
    (stage, button) = (tab.bounding_box(css("#branch")), tab.bounding_box("Copy link"))
    expect stage.width >= 200.0 and stage.height >= 200.0
    expect not tab.overflows_horizontally(css("html")) and not button.overlaps(stage)
    expect tab.bounding_boxes(css(".menu button")).all(other => not other.overlaps(button))
  }
}

test "on a phone, the wild branches are a tap away wherever the list opens" {
  set_time_limit(120s)
  tab = open_level(each(first_seam, royal_chamber))
  tab.resize(320, 600)
  tab.click("Branches")
  jump = tab.bounding_box(role(:button, "Wild"))
  expect 0.0 <= jump.y < 100.0 and not tab.overflows_horizontally(css(".levels"))
  tab.click(role(:button, "Wild"))
  expect ["Today", "Open"].all(it => jump.y + jump.height < tab.bounding_box(it).y < 500.0)
}

const short_phones: List<(Int, Int)> = [(375, 553), (320, 568)]

// All that a player reads or presses, but for the picture.
const parts = ".heading h2, .heading p, .supplies div, .notice p, .result, main button"

fn is_within(box: BoundingBox, width: Int, height: Int) -> Bool {
  box.x >= 0.0
    and box.x + box.width <= F64(width)
    and box.y >= 0.0
    and box.y + box.height <= F64(height)
}

// The page doesn't scroll, and no part of it is cut off or lies over another.
fn check_in_view(tab: BrowserTab, width: Int, height: Int) {
  picture = tab.bounding_box(css("#branch"))
  expect picture.height >= 200.0
  expect is_within(tab.bounding_box(css("html")), width, height)
  expect not tab.overflows_horizontally(css("html, {parts}"))
  boxes = tab.bounding_boxes(css(parts)) + [picture]
  for i, box in boxes {
    expect is_within(box, width, height)
    expect not boxes[..i].any(other => other.overlaps(box))
  }
}

test "a short phone has all of a wild branch in view, with a hint" {
  set_time_limit(120s)
  (width, height) = short_phones[each(0..2)]
  tab = open_phone(width, height, address: "/#medium-270109")
  expect heading(tab) == "Medium 270109"
  press_all(tab, "right t")
  _ = hint(tab)
  check_in_view(tab, width, height)
  for label in [
    "Copy link", "Branches", "How to play", "Sound", "Haul", "Haul all", "Let go", "Undo",
    "Restart", "Hint", wild.lesson,
  ] {
    expect tab.is_visible(label)
  }

  expect tab.texts(css(".moves button"))[2].starts_with("Stitch")
  expect tab.texts(css(".supplies dt")) == ["Ants", "Silk", "Chamber", "Hauls"]
  wait(200ms)
  expect has_leaves_of(tab, wild.grow(WildName { scale: :medium, number: 270_109 }))
}

test "a short phone has a finished nest in view, and its picture hasn't moved" {
  set_time_limit(120s)
  (width, height) = short_phones[each(0..2)]
  tab = open_phone(width, height)
  picture = tab.bounding_box(css("#branch"))
  press_all(tab, "right a s")
  expect notice(tab) == "The queen moves in! You closed 2 cells in 3 hauls."
  expect tab.count(css(".result .earned")) == 3 and tab.is_visible("Next")
  expect tab.bounding_box(css("#branch")) == picture
  check_in_view(tab, width, height)
}

// Checks the short phones, and each side of the height at which their layout ends. Gives the
// picture's box in each.
fn check_each_window(tab: BrowserTab) -> List<BoundingBox> {
  (short_phones + [(320, 671), (320, 672)]).map(((width, height)) => {
    tab.resize(width, height)
    check_in_view(tab, width, height)
    tab.bounding_box(css("#branch"))
  })
}

test "a short phone has any branch in view, and the longest notice doesn't move its picture" {
  set_time_limit(300s)

  // These have the widest names of their sizes.
  group = levels.all + Scale.all.map(scale => wild.grow(WildName { scale, number: 888_888 }))
  level = group[each(0..group.size)]
  tab = open_phone(320, 568)
  tab.store(:local, "level", "\"{level.name}\"")
  tab.reload()
  expect heading(tab).ends_with(level.name)
  pictures = check_each_window(tab)

  wordiest = every_position(level).max_by(position => words.situation(position.game).size)
    else panic("a level has at least its start")
  attempt = Attempt.replay(level.start(), wordiest.moves) else panic("the model's move was refused")
  tab.store(:local, saved.key_of(level), kept.to_text(level, attempt))
  tab.reload()
  _ = heading(tab)
  expect notice(tab) == words.situation(wordiest.game)
  expect check_each_window(tab) == pictures
}

test "a short phone has the last of the 15 and a wild branch in view after their nests" {
  set_time_limit(120s)
  last = play_through(levels.all[levels.all.size - 1])
  expect last.is_visible("Scores")
  _ = check_each_window(last)
  last.close()

  tab = open_phone(320, 568, address: "/#medium-888888")
  _ = heading(tab)
  pictures = check_each_window(tab)
  tab.resize(320, 568)
  _ = follow_hints(tab, WildName { scale: :medium, number: 888_888 })
  expect tab.is_visible("Next") and check_each_window(tab) == pictures
}

import test_tabs { css, role }
import ./helpers { Figures, figures, notice, open_game, press_all }
import ./keys
import ./levels
import ./player { play_through }

with test_tabs

test "the help gives each kind of leaf, and closes with Escape" {
  tab = open_game()
  tab.click("How to play")
  expect tab.texts(css(".help .legend small"))
    == ["stiffness 1", "bends 3", "stiffness 2", "bends 2", "stiffness 4", "bends 1"]
  expect tab.is_visible(role(:dialog))
  tab.press("escape")
  expect not tab.is_visible(role(:dialog))
}

test "the help tells of Haul all and its key" {
  tab = open_game()
  tab.click("How to play")
  expect tab.has_text(css(".help ol"), "The Haul all button, or the key A, hauls as far as")
  expect tab.is_visible(css(".help dt", text: "Haul all"))
}

test "the four moves fit a narrow phone and the panel, and Next never takes Stitch's place" {
  set_time_limit(120s)
  width = each(320, 900)
  tab = open_game()
  tab.resize(width, 640)
  boxes = tab.bounding_boxes(css(".moves button"))
  press_all(tab, "right a")
  labels: List<Text> = ["Haul", "Haul all", "Stitch A to B", "Let go"]
  expect tab.texts(css(".moves button")) == labels
  expect tab.bounding_boxes(css(".moves button")) == boxes
  for i, box in boxes {
    expect not tab.overflows_horizontally(labels[i])
    expect box.width >= 44.0 and box.x >= 0.0 and box.x + box.width <= F64(width)
    expect box.y == boxes[0].y and boxes[..i].all(other => not other.overlaps(box))
  }

  tab.press("s")
  expect not tab.bounding_box("Next").overlaps(boxes[2]) and not tab.overflows_horizontally("Next")
}

test "the page fits a phone, and its picture stays put as the notice changes" {
  tab = open_game()
  tab.resize(360, 680)
  stage = tab.bounding_box(css("#branch"))
  press_all(tab, "right h")
  expect tab.bounding_box(css("#branch")) == stage and stage.height > 280.0
  tools = tab.bounding_box(css(".tools"))
  expect not tab.overflows_horizontally(css("html")) and tools.y + tools.height <= 680.0
}

test "the help lists the keys in a window that fills half of a screen" {
  tab = open_game()
  tab.resize(768, 864)
  tab.click("How to play")
  expect tab.is_visible("Stretch the next chain")
}

test "the branch can be seen in half of a phone's screen" {
  tab = open_game()
  tab.resize(360, 330)
  expect tab.bounding_box(css("#branch")).width == 360.0
}

// The sizes lie on both sides of each width and height at which the layout changes.
test "a window of any size has the branch, the buttons and the list of keys" {
  set_time_limit(120s)
  width = each(320, 440, 559, 560, 831, 832, 1920)
  tab = open_game()
  for height in [180, 330, 543, 544, 703, 704, 1100] {
    tab.resize(width, height)
    stage = tab.bounding_box(css("#branch"))
    expect stage.width >= 200.0 and stage.height >= 200.0
    expect not tab.overflows_horizontally(css("html"))
    buttons = tab.bounding_boxes(css(".controls button, .menu button"))
    expect buttons.size == 10
    expect buttons.all(button => button.width > 0.0 and not button.overlaps(stage))

    tab.click("How to play")
    expect keys.commands.all(command => tab.is_visible(css(".help dt", text: command.label)))
    expect not tab.overflows_horizontally(css(".help"))
    tab.press("escape")
  }
}

test "nothing goes wrong under random clicks and keys" {
  set_time_limit(120s)
  open_game().run_random_steps(40)
}

test "the sound stays off after a reload" {
  tab = open_game()
  expect tab.attribute("Sound", "aria-pressed") == "true"
  tab.click("Sound")
  tab.reload()
  expect tab.attribute("Sound", "aria-pressed") == "false"
}

test "each level can be finished at par by dragging and tapping" {
  set_time_limit(300s)
  number: Size = each(0..levels.all.size)
  level = levels.all[number]
  tab = play_through(level)
  expect notice(tab).starts_with("The queen moves in!")
  expect figures(tab) == Figures {
    ants: "{level.colony.ants}",
    silk: "0",
    chamber: "{level.colony.room}",
    hauls: "{level.par}",
  }

  expect tab.count(css(".result .earned")) == 3
  expect tab.texts(css(".moves button")) == [if number == 14 { "Scores" } else { "Next" }]
}

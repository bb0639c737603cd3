import test_tabs { css, role }
import ./helpers { open_game, press_all }

with test_tabs

test "the help gives each kind of leaf, and closes with Escape" {
  tab = open_game()
  tab.click("How to play")
  expect tab.texts(css(".help .legend small"))
    == ["stiffness 1", "bends 3", "stiffness 2", "bends 2", "stiffness 4", "bends 1"]
  expect tab.is_visible(role(:dialog))
  tab.press("escape")
  expect not tab.is_visible(role(:dialog))
}

test "the page fits a phone, and its picture stays put as the notice changes" {
  tab = open_game()
  tab.resize(360, 680)
  stage = tab.bounding_box(css("#branch"))
  press_all(tab, "right h")
  expect tab.bounding_box(css("#branch")) == stage and stage.height > 280.0
  tools = tab.bounding_box(css(".tools"))
  expect not tab.overflows_horizontally(css("html")) and tools.y + tools.height <= 680.0
}

test "nothing goes wrong under random clicks and keys" {
  set_time_limit(120s)
  open_game().run_random_steps(40)
}

test "the sound stays off after a reload" {
  tab = open_game()
  expect tab.attribute("Sound", "aria-pressed") == "true"
  tab.click("Sound")
  tab.reload()
  expect tab.attribute("Sound", "aria-pressed") == "false"
}

import test_tabs { css, role }
import ./helpers { Figures, figures, notice, open_game }
import ./levels
import ./player { play_through }

with test_tabs

test "the help gives each kind of leaf, and closes with Escape" {
  tab = open_game()
  tab.click("How to play")
  expect tab.texts(css(".help .legend small"))
    == ["stiffness 1", "bends 3", "stiffness 2", "bends 2", "stiffness 4", "bends 1"]
  expect tab.is_visible(role(:dialog))
  tab.press("escape")
  expect not tab.is_visible(role(:dialog))
}

test "the help tells of Haul all and its key" {
  tab = open_game()
  tab.click("How to play")
  expect tab.has_text(css(".help ol"), "The Haul all button, or the key A, hauls as far as")
  expect tab.is_visible(css(".help dt", text: "Haul all"))
}

test "nothing goes wrong under random clicks and keys" {
  set_time_limit(120s)
  open_game().run_random_steps(40)
}

test "the sound stays off after a reload" {
  tab = open_game()
  expect tab.attribute("Sound", "aria-pressed") == "true"
  tab.click("Sound")
  tab.reload()
  expect tab.attribute("Sound", "aria-pressed") == "false"
}

test "each level can be finished at par by dragging and tapping" {
  set_time_limit(300s)
  number: Size = each(0..levels.all.size)
  level = levels.all[number]
  tab = play_through(level)
  expect notice(tab).starts_with("The queen moves in!")
  expect figures(tab) == Figures {
    ants: "{level.colony.ants}",
    silk: "0",
    chamber: "{level.colony.room}",
    hauls: "{level.par}",
  }

  expect tab.count(css(".result .earned")) == 3
  expect tab.texts(css(".moves button")) == [if number == 14 { "Scores" } else { "Next" }]
}

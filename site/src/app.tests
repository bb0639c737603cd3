import test_tabs { css }
import ./helpers { Figures, figures, notice, open_game }
import ./levels
import ./player { play_through }

with test_tabs

test "nothing goes wrong under random clicks and keys" {
  set_time_limit(120s)
  open_game().run_random_steps(40)
}

test "each level can be finished at par by dragging and tapping" {
  set_time_limit(300s)
  number: Size = each(0..levels.all.size)
  level = levels.all[number]
  tab = play_through(level)
  expect notice(tab).starts_with("The queen moves in!")
  expect figures(tab) == Figures {
    ants: "{level.colony.ants}",
    silk: "0",
    chamber: "{level.colony.room}",
    hauls: "{level.par}",
  }

  expect tab.count(css(".result .earned")) == 3
  expect tab.texts(css(".moves button")) == [if number == 14 { "Scores" } else { "Next" }]
}

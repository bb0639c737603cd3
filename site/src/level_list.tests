import test_tabs { css, role }
import ./helpers {
  figures, first_tile, look_up_progress, open_game, open_level, press_all, tiles_in_progress,
}
import ./samples { royal_chamber, three_walls }

with test_tabs

test "the list leaves a game alone, unless another level is chosen" {
  tab = open_game()
  press_all(tab, "right h")
  tab.click("Branches")
  expect first_tile(tab) == ("0 of 3 stars", "Par 3")
  press_all(tab, "h enter")
  expect not tab.is_visible(role(:dialog)) and figures(tab).hauls == "1"
}

test "any level can be chosen" {
  expect open_level(royal_chamber).has_text(css("h2"), "The Royal Chamber")
}

test "a chain alone is progress, and one that's let go before any haul isn't" {
  tab = open_game()
  tab.press("right")
  expect look_up_progress(tab) == ["1. First Seam"]
  tab.press("l")
  expect look_up_progress(tab) == [] and tab.is_enabled("Undo")
}

test "an open list follows another tab's game" {
  (first, second) = (open_game(), open_level(three_walls))
  second.click("Branches")
  first.press("right")
  expect tiles_in_progress(second) == ["1. First Seam"]
  first.press("z")
  expect tiles_in_progress(second) == []
}

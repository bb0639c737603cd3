import test_tabs { css, role }
import ./helpers { open_game }

with test_tabs

test "the help gives each kind of leaf, and closes with Escape" {
  tab = open_game()
  tab.click("How to play")
  expect tab.texts(css(".help .legend small"))
    == ["stiffness 1", "bends 3", "stiffness 2", "bends 2", "stiffness 4", "bends 1"]
  expect tab.is_visible(role(:dialog))
  tab.press("escape")
  expect not tab.is_visible(role(:dialog))
}

test "the help tells of Haul all and its key" {
  tab = open_game()
  tab.click("How to play")
  expect tab.has_text(css(".help ol"), "The Haul all button, or the key A, hauls as far as")
  expect tab.is_visible(css(".help dt", text: "Haul all"))
}

import test_tabs { BrowserTab, becomes_true, css }
import ./helpers { notice, open_game, open_level, press_all }

with test_tabs

fn hint(tab: BrowserTab) -> Text {
  expect becomes_true(30s, () => notice(tab).starts_with("Hint"))
  notice(tab)
}

test "a hint keeps up with the player until the seam is stitched" {
  tab = open_game()
  tab.click("Hint")
  expect hint(tab)
    == "Hint: stretch a chain from A east to B, then haul 3 times, then stitch A to B."
  press_all(tab, "right h")
  expect hint(tab) == "Hint: haul twice, then stitch A to B."
  press_all(tab, "h h")
  expect hint(tab) == "Hint: stitch A to B."
  press_all(tab, "s z")
  expect notice(tab).starts_with("The edges meet.")
}

test "a hint says when the game is lost" {
  tab = open_level(1)
  tab.press("s")
  expect notice(tab) == "The silk is gone, and the nest is still open. Undo, or restart."
  tab.click("Hint")
  expect hint(tab) == "Hint: no nest can be made from here. Undo, or restart."
}

test "a search doesn't follow the player to another level" {
  tab = open_level(14)
  tab.click("Hint")
  expect notice(tab) == "The scouts are looking…"
  tab.click("Branches")
  tab.click(css(".levels li:first-child button"))
  expect not becomes_true(2s, () => not notice(tab).starts_with("Drag from one leaf"))
}

test "the largest level's hint arrives within two seconds" {
  set_time_limit(120s)
  tab = open_level(14)
  tab.set_frame_rate(60)
  tab.click("Hint")
  expect becomes_true(2s, () => notice(tab).starts_with("Hint: stretch a chain"))
}

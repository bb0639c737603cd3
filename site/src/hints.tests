import test_tabs { BrowserTab, becomes_true, wait }
import ./helpers {
  choose_level, color_at, figures, hint, notice, open_game, open_level, open_wild, press_all,
}
import ./hex { Cell }
import ./level { Level }
import ./point { center_of, pitch }
import ./samples { first_seam, royal_chamber, three_walls }

with test_tabs

test "a hint keeps up with the player until the seam is stitched" {
  tab = open_game()
  tab.click("Hint")
  expect hint(tab)
    == "Hint: stretch a chain from A east to B, then haul 3 times, then stitch A to B."
  press_all(tab, "right h")
  expect hint(tab) == "Hint: haul twice, then stitch A to B."
  press_all(tab, "h h")
  expect hint(tab) == "Hint: stitch A to B."
  press_all(tab, "s z")
  expect notice(tab).starts_with("The edges meet.")
}

test "a hint says when the game is lost" {
  tab = open_level(three_walls)
  tab.press("s")
  expect notice(tab) == "The silk is gone, and the nest is still open. Undo, or restart."
  tab.click("Hint")
  expect hint(tab) == "Hint: no nest can be made from here. Undo once, or restart."
}

test "a hint counts the presses of Undo out of a dead end, even after a reload" {
  set_time_limit(120s)
  tab = open_level(three_walls)
  press_all(tab, "s t")
  expect hint(tab) == "Hint: no nest can be made from here. Undo once, or restart."
  press_all(tab, "right h")
  tab.reload()
  tab.press("t")
  expect hint(tab) == "Hint: no nest can be made from here. Undo 3 times, or restart."
  tab.press("z")
  expect hint(tab) == "Hint: no nest can be made from here. Undo twice, or restart."
  press_all(tab, "z z t")
  expect hint(tab) == "Hint: stretch a chain from B east to A, then haul twice, then stitch A to B."
}

test "a chain that's replaced is one press of Undo, and one that's let go is two" {
  tab = open_level(three_walls)
  press_all(tab, "s t right right")
  expect hint(tab).ends_with("Undo twice, or restart.")
  tab.press("l")
  expect hint(tab).ends_with("Undo 3 times, or restart.")
}

test "a hint counts a Haul all as one press of Undo" {
  tab = open_level(three_walls)
  press_all(tab, "s t right right a")
  expect figures(tab).hauls == "2" and hint(tab).ends_with("Undo 3 times, or restart.")
}

test "a search doesn't follow the player to another level" {
  tab = open_level(royal_chamber)
  tab.click("Hint")
  expect notice(tab) == "The scouts are looking…"
  choose_level(tab, first_seam)
  expect not becomes_true(2s, () => not notice(tab).starts_with("Drag from one leaf"))
}

test "the largest level's hint arrives within two seconds" {
  set_time_limit(120s)
  tab = open_level(royal_chamber)
  tab.set_frame_rate(60)
  tab.click("Hint")
  expect becomes_true(2s, () => notice(tab).starts_with("Hint: stretch a chain"))
}

test "a large wild branch's hint arrives within two seconds" {
  set_time_limit(120s)
  tab = open_wild("large-{each(1, 999_999)}")
  tab.set_frame_rate(60)
  tab.click("Hint")
  expect becomes_true(2s, () => notice(tab).starts_with("Hint"))
}

// Whether the white tip of an arrow from one cell is at the edge of the other.
fn has_arrow(tab: BrowserTab, level: Level, from: Cell, to: Cell) -> Bool {
  // This keeps the arrow's ring, which is white too, from sliding over the place.
  tab.set_reduced_motion(true)
  wait(200ms)
  way = (center_of(to) - center_of(from)).unit()
  color = color_at(tab, level, center_of(to) - way * (pitch * 0.42))
  color.a == 255 and min(min(color.r, color.g), color.b) > 230
}

test "a hint's arrow is drawn the way that it says, but not while leaves are hauled away" {
  set_time_limit(120s)
  tab = open_level(three_walls)
  (a, b) = (Cell { q: 1, r: 1 }, Cell { q: -2, r: 1 })
  expect not has_arrow(tab, three_walls, b, a)
  tab.click("Hint")
  expect hint(tab).starts_with("Hint: stretch a chain from B east to A,")
  expect has_arrow(tab, three_walls, b, a) and not has_arrow(tab, three_walls, a, b)

  tab.press("right")
  expect hint(tab).starts_with("Hint: let go, then stretch a chain from A west to B,")
  expect has_arrow(tab, three_walls, a, b)
  tab.press("h")
  expect hint(tab).starts_with("Hint: let go, then") and not has_arrow(tab, three_walls, a, b)
}

test "a newcomer is shown the first drag, until they've begun" {
  tab = open_game()
  (a, b) = (Cell { q: -1, r: -1 }, Cell { q: 3, r: -1 })
  expect has_arrow(tab, first_seam, a, b)
  tab.press("right")
  expect not has_arrow(tab, first_seam, a, b)
}

test "a hint takes the place of a refusal, and a finished nest gets none" {
  tab = open_game()
  press_all(tab, "h t")
  expect hint(tab).starts_with("Hint: stretch")
  press_all(tab, "right h h h s t")
  expect not becomes_true(1s, () => not notice(tab).starts_with("The queen moves in!"))
}

test "a hint isn't left showing for a position that has gone" {
  set_time_limit(120s)
  tab = open_level(royal_chamber)
  tab.click("Hint")
  expect hint(tab).starts_with("Hint: stretch a chain")
  tab.press("right")
  expect notice(tab) == "The scouts are looking…"
}

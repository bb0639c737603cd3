import test_tabs { css, wait }
import ./helpers {
  Figures, choose_level, figures, hauls_after, heading, is_at_start, is_refusal, notice, open_game,
  position, press_all,
}
import ./samples { first_seam, three_walls }

with test_tabs

test "a growing branch shows nothing of the nest before it, and that nest keeps its stars" {
  set_time_limit(120s)
  tab = open_game()
  press_all(tab, "right a s")
  expect tab.count(css("canvas")) == 2 and tab.count(css(".stars")) == 1 and tab.is_visible("Next")
  tab.visit("/#large-40")
  expect notice(tab) == "Large 40 is growing…"
  expect tab.count(css("canvas, .stars")) == 0 and not tab.is_visible("Next")
  for button in ["Haul", "Haul all", "Stitch", "Let go", "Undo", "Restart", "Hint"] {
    expect tab.is_visible(button) and tab.is_disabled(button)
  }

  expect heading(tab) == "Large 40" and figures(tab).hauls == "0"
  tab.click("Branches")
  expect tab.is_visible("3 of 45 stars")
  expect tab.texts(css(".wild .tile :is(b, small)")) == ["Large 40", "Par 6"]
}

test "a growing branch takes no moves, for itself or for the one before it" {
  set_time_limit(120s)
  tab = open_game()
  press_all(tab, "right h")
  left = position(tab)
  tab.visit("/#large-40")
  press_all(tab, "h a right s l z r t")
  expect notice(tab) == "Large 40 is growing…"
    and figures(tab) == Figures { ants: "–", silk: "–", chamber: "–", hauls: "–" }
  expect ["Haul", "Haul all", "Stitch", "Let go", "Undo", "Restart", "Hint"].all(
    it => tab.is_disabled(it)
  )
  expect heading(tab) == "Large 40" and is_at_start(tab) and notice(tab).starts_with("Drag")
  choose_level(tab, first_seam)
  expect position(tab) == left
}

test "a refusal doesn't follow the player to a growing branch" {
  set_time_limit(120s)
  tab = open_game()
  tab.press("l")
  expect notice(tab) == "Stretch a chain between two leaves first." and is_refusal(tab)
  tab.visit("/#large-40")
  expect notice(tab) == "Large 40 is growing…" and not is_refusal(tab)
  expect heading(tab) == "Large 40"
  expect notice(tab) == "Drag from one leaf to another to stretch a chain of ants."
}

test "the last choice is the one that opens" {
  set_time_limit(120s)
  tab = open_game()
  tab.visit("/#large-40")
  expect notice(tab) == "Large 40 is growing…"
  choose_level(tab, first_seam)
  wait(10s)
  expect heading(tab).ends_with("First Seam") and is_at_start(tab) and tab.address() == "/"

  tab.visit("/#large-40")
  tab.visit("/#small-2")
  wait(1s)
  expect heading(tab) == "Small 2" and not tab.name_of(css("#branch")).contains("E:")
}

test "Undo goes back through each game that a Restart set aside" {
  tab = open_game()
  press_all(tab, "right h r right h h r")
  expect hauls_after(tab, "z z z z z z z") == ["2", "1", "0", "0", "1", "0", "0"]
  expect tab.is_disabled("Undo")
}

test "a Restart can be undone after choosing the open branch, but not after a look at another" {
  set_time_limit(120s)
  tab = open_game()
  press_all(tab, "right h r")
  choose_level(tab, first_seam)
  tab.press("z")
  expect figures(tab).hauls == "1"

  tab.press("r")
  choose_level(tab, three_walls)
  choose_level(tab, first_seam)
  expect figures(tab).hauls == "0" and tab.is_disabled("Undo")
}

test "choosing the open branch leaves its finished nest as it is" {
  tab = open_game()
  press_all(tab, "right a s")
  choose_level(tab, first_seam)
  expect notice(tab) == "The queen moves in! You closed 2 cells in 3 hauls."
  expect ["Next", "Undo", "Restart"].all(button => tab.is_enabled(button))
  expect tab.is_disabled("Hint")
}

test "Next opens the next level, with nothing to undo, and a reload stays there" {
  tab = open_game()
  press_all(tab, "right h h h s enter")
  expect tab.has_text(css("h2"), "Three Walls") and tab.is_disabled("Undo")
  expect figures(tab) == Figures { ants: "4", silk: "1", chamber: "0", hauls: "0" }
  tab.reload()
  expect tab.has_text(css("h2"), "Branch 2 of 15")
}

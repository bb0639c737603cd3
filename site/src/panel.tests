import test_tabs { css }
import ./helpers {
  Figures, captions, choose_level, drag, figures, hauls_after, is_refusal, notice, open_game,
  open_level, open_wild, position, press_all,
}
import ./hex { Cell }
import ./samples { all_together, royal_chamber, the_anchor, three_walls, tug_of_war }

with test_tabs

test "the figures and the notice follow a whole game" {
  tab = open_game()
  expect figures(tab) == Figures { ants: "6", silk: "1", chamber: "0", hauls: "0" }
  expect captions(tab)
    == Figures { ants: "of 6 free", silk: "of 1 left", chamber: "needs 2", hauls: "par 3" }
  expect ["Haul", "Stitch", "Let go", "Undo", "Restart"].all(button => tab.is_disabled(button))

  tab.press("right")
  expect notice(tab)
    == "The chain runs from A east to B. A gives way next, with stiffness 1 against 2."
  tab.click("Haul")
  expect notice(tab)
    .ends_with("Both sides have stiffness 2, so A gives way, since the chain starts there.")
  tab.click("Haul")
  expect notice(tab).ends_with("B gives way next, with stiffness 2 against 3.")
  tab.click("Haul")
  expect notice(tab) == "The edges meet. Stitch them, or they'll spring back."
  expect figures(tab) == Figures { ants: "0", silk: "1", chamber: "2", hauls: "3" }
    and tab.is_disabled("Haul")

  tab.click("Stitch A to B")
  expect figures(tab) == Figures { ants: "6", silk: "0", chamber: "2", hauls: "3" }
  expect notice(tab) == "The queen moves in! You closed 2 cells in 3 hauls."
}

test "letting go opens the chamber again, and the hauls are spent" {
  tab = open_game()
  press_all(tab, "right h h h")
  tab.click("Let go")
  expect figures(tab) == Figures { ants: "6", silk: "1", chamber: "0", hauls: "3" }
}

test "Undo takes back one move at a time, and a restart too" {
  tab = open_game()
  press_all(tab, "right h h")
  tab.click("Restart")
  expect figures(tab) == Figures { ants: "6", silk: "1", chamber: "0", hauls: "0" }
  tab.click("Undo")
  expect figures(tab) == Figures { ants: "0", silk: "1", chamber: "0", hauls: "2" }
  tab.click("Undo")
  expect figures(tab) == Figures { ants: "0", silk: "1", chamber: "0", hauls: "1" }
}

test "trying one chain after another is a single step to undo" {
  tab = open_game()
  press_all(tab, "right right")
  expect notice(tab).starts_with("The chain runs from B west to A.")
  press_all(tab, "left z")
  expect tab.is_disabled("Undo") and tab.is_disabled("Let go")
}

test "a move that can't be made says why, and costs nothing" {
  tab = open_game()
  tab.press("h")
  expect notice(tab) == "Stretch a chain between two leaves first."
  press_all(tab, "right s")
  expect notice(tab) == "There are no touching edges to stitch."
  press_all(tab, "h s")
  expect notice(tab)
    == "The ants can stitch only what they've hauled, and it touches no other side."
  tab.press("right")
  expect notice(tab) == "The ants are holding a chain. Stitch it or let go first."
  press_all(tab, "h h h")
  expect notice(tab) == "The edges already meet."
  expect figures(tab) == Figures { ants: "0", silk: "1", chamber: "2", hauls: "3" }
}

test "a finished nest takes no more moves" {
  tab = open_game()
  press_all(tab, "right h h h s s right h a l")
  expect notice(tab) == "The queen moves in! You closed 2 cells in 3 hauls."
}

test "a stiff side can force a stem to its limit, and the next haul is refused" {
  tab = open_level(the_anchor)
  tab.click("Stitch A to C")
  drag(tab, the_anchor, Cell { q: 2, r: 2 }, Cell { q: -2, r: 2 })
  press_all(tab, "h h")
  expect tab.name_of(css("#branch"))
    == "The branch. A: stiffness 4, 2 notches left. "
      + "B: stiffness 4, 0 notches left. C: stiffness 4, 2 notches left."
  expect notice(tab).ends_with("B would give way next, but that would overbend the stem of B.")
  tab.click("Haul")
  expect notice(tab) == "The ants won't haul, since that would overbend the stem of B."
  expect figures(tab) == Figures { ants: "0", silk: "1", chamber: "0", hauls: "2" }
}

test "a chain that can't be stretched or hauled says why" {
  tab = open_level(the_anchor)
  drag(tab, the_anchor, Cell { q: -2, r: -1 }, Cell { q: 4, r: -1 })
  expect notice(tab) == "That gap takes 10 ants, and you have 6."
  press_all(tab, "right h")
  expect notice(tab) == "The ants won't haul, since leaf C is in the way."
  tab.press("s")
  drag(tab, the_anchor, Cell { q: 1, r: -2 }, Cell { q: -2, r: 2 })
  expect notice(tab) == "Those two are stitched together, so they move as one."
}

test "the down arrow goes through the seams on offer" {
  tab = open_level(three_walls)
  drag(tab, three_walls, Cell { q: 1, r: 1 }, Cell { q: -2, r: 1 })
  press_all(tab, "h h")
  for seam in ["A to B", "A to C", "B to C", "A to B"] {
    expect tab.is_enabled("Stitch {seam}")
    tab.press("down")
  }
}

test "any change to the game goes back to the first seam on offer" {
  tab = open_level(three_walls)
  drag(tab, three_walls, Cell { q: 1, r: 1 }, Cell { q: -2, r: 1 })
  press_all(tab, "h h down")
  expect tab.is_enabled("Stitch A to C")
  press_all(tab, each("z h", "r z", "s z"))
  expect tab.is_enabled("Stitch A to B")
}

test "the left arrow begins at the last chain, and goes back through them" {
  tab = open_level(three_walls)
  for name in ["from C southwest to B", "from C southeast to A"] {
    tab.press("left")
    expect notice(tab).starts_with("The chain runs {name}.")
  }
}

test "a restart before any move leaves nothing to undo" {
  tab = open_game()
  tab.press("r")
  expect tab.is_disabled("Undo")
}

test "once the silk is gone, nothing more is stitched, and the notice says so" {
  tab = open_level(three_walls)
  press_all(tab, "s s")
  expect notice(tab) == "There's no silk left."
  drag(tab, three_walls, Cell { q: 1, r: 1 }, Cell { q: -2, r: 1 })
  press_all(tab, "h h")
  expect notice(tab) == "The silk is gone, and ants can't hold a wall forever. Undo, or restart."
  expect figures(tab) == Figures { ants: "0", silk: "0", chamber: "3", hauls: "2" }
    and tab.is_disabled("Stitch")
}

test "Undo reopens a finished nest, with its silk and its chain" {
  tab = open_game()
  press_all(tab, "right h h h s z")
  expect figures(tab) == Figures { ants: "0", silk: "1", chamber: "2", hauls: "3" }
    and tab.is_enabled("Stitch A to B")
}

test "Stitch joins the two leaves that it names" {
  tab = open_level(three_walls)
  drag(tab, three_walls, Cell { q: 1, r: 1 }, Cell { q: -2, r: 1 })
  press_all(tab, "h h down")
  tab.click("Stitch A to C")

  // A stays a notch from where it grew, and B springs back.
  expect tab.name_of(css("#branch"))
    == "The branch. A: stiffness 7, 1 notch left. "
      + "B: stiffness 2, 2 notches left. C: stiffness 7, 1 notch left."
}

test "a stitch that's refused after a haul doesn't deny that other edges touch" {
  // A and C touch all along, and it's B that's hauled.
  tab = open_level(the_anchor)
  press_all(tab, "right right h s")
  expect notice(tab)
    == "The ants can stitch only what they've hauled, and it touches no other side."
  tab.press("l")
  expect tab.is_enabled("Stitch A to C")
}

test "an arrow key doesn't blame the leaves when there are too few ants for any gap" {
  tab = open_level(royal_chamber)
  press_all(tab, "right right right h h s right h s right h s right")
  expect notice(tab) == "The ants can't reach across any gap."
}

test "Haul all goes on until the edges meet, and leaves the stitching to the player" {
  tab = open_game()
  press_all(tab, "right a")
  expect figures(tab) == Figures { ants: "0", silk: "1", chamber: "2", hauls: "3" }
  expect tab.name_of(css("#branch"))
    == "The branch. A: stiffness 3, 1 notch left. B: stiffness 3, 1 notch left."
  expect notice(tab) == "The edges meet. Stitch them, or they'll spring back."
  tab.press("s")
  expect notice(tab) == "The queen moves in! You closed 2 cells in 3 hauls."
  expect tab.count(css(".result .earned")) == 3
}

test "one Undo takes back a Haul all, and not the notch or the chain before it" {
  tab = open_game()
  expect hauls_after(tab, "right h a z z") == ["0", "1", "3", "1", "0"]
  expect tab.is_enabled("Let go")
  tab.press("z")
  expect tab.is_disabled("Let go") and tab.is_disabled("Undo")
}

test "Haul all is enabled just when Haul is" {
  tab = open_game()
  expect tab.is_disabled("Haul all")
  tab.press("right")
  tab.click("Haul all")
  expect figures(tab).hauls == "3" and tab.is_disabled("Haul all")
  tab.press("z")
  expect figures(tab).hauls == "0" and tab.is_enabled("Haul all")

  // A haul that's snagged can still be pressed, to be told why.
  choose_level(tab, three_walls)
  press_all(tab, "right right right right")
  expect tab.is_enabled("Haul") and tab.is_enabled("Haul all")
  tab.click("Haul all")
  expect notice(tab) == "The ants won't haul, since leaf C is in the way."
}

test "a Haul all with no chain or no gap is refused, and is no step to undo" {
  tab = open_game()
  tab.press("a")
  expect notice(tab) == "Stretch a chain between two leaves first."
  expect hauls_after(tab, "right a a") == ["0", "3", "3"]
  expect notice(tab) == "The edges already meet." and tab.is_disabled("Haul all")
  expect hauls_after(tab, "z") == ["0"] and tab.is_enabled("Let go")
}

test "a Haul all that stops short isn't refused, but the next one is" {
  tab = open_level(tug_of_war)
  press_all(tab, "right right right right right right a")
  expect figures(tab).hauls == "2" and not is_refusal(tab)
  expect tab.name_of(css("#branch")).contains("D: stiffness 4, 0 notches left.")
  expect notice(tab)
    == "The chain runs from D west to E. "
      + "D would give way next, but that would overbend the stem of D."
  expect hauls_after(tab, "a") == ["2"] and is_refusal(tab)
  expect notice(tab) == "The ants won't haul, since that would overbend the stem of D."
}

test "a Haul all that can't make its first notch changes nothing" {
  tab = open_level(three_walls)
  press_all(tab, "right right right right a")
  expect notice(tab) == "The ants won't haul, since leaf C is in the way."
  expect figures(tab).hauls == "0"
  tab.press("z")
  expect tab.is_disabled("Let go") and tab.is_disabled("Undo")
}

test "Undo goes back through a nest of Haul alls a press at a time" {
  tab = open_level(all_together)
  press_all(tab, "right right right right a s right a s")
  expect notice(tab) == "The queen moves in! You closed 5 cells in 5 hauls."
  for hauls_and_silk in [("5", "1"), ("3", "1"), ("3", "1"), ("3", "2"), ("0", "2")] {
    tab.press("z")
    expect (figures(tab).hauls, figures(tab).silk) == hauls_and_silk
  }
}

test "Haul all works on a wild branch as Haul does" {
  set_time_limit(120s)
  tab = open_wild("small-7")
  press_all(tab, "right right")
  before = position(tab)
  press_all(tab, "h h h h")
  hauled = (figures(tab), tab.name_of(css("#branch")))
  press_all(tab, "r right right a")
  expect (figures(tab), tab.name_of(css("#branch"))) == hauled and figures(tab).hauls == "3"
  tab.press("z")
  expect position(tab) == before
}

import test_tabs { css, wait }
import ./helpers { color_of, open_game }
import ./hex { Cell }

with test_tabs

test "the first level's leaves are drawn in their cells, with a gap between them" {
  tab = open_game()
  wait(200ms)
  expect tab.has_text(css("h2"), "First Seam")
  expect color_of(tab, 0, Cell { q: -1, r: -1 }).a == 255
  expect color_of(tab, 0, Cell { q: 3, r: 1 }).a == 255
  expect color_of(tab, 0, Cell { q: 1, r: 0 }).a == 0
}

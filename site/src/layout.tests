// What style.css gives each size of window.
import test_tabs { css }
import ./helpers { open_game }

with test_tabs

test "the title makes way in a short window, and a wide one loses the branch's number too" {
  tab = open_game()
  for (width, height, has_title, has_number) in [
    (320, 671, false, true), (320, 672, true, true), (900, 543, false, false),
    (900, 544, true, true),
  ] {
    tab.resize(width, height)
    expect tab.is_visible("Ants Pull the Leaves Together") == has_title
    expect tab.is_visible("Branch 1 of 15") == has_number
  }
}

test "the panel has the three kinds of leaf only in a tall window" {
  tab = open_game()
  for (height, has_legend) in [(703, false), (704, true)] {
    tab.resize(900, height)
    for kind in ["young", "grown", "old"] {
      expect tab.is_visible(css(".legend .leaf-{kind}")) == has_legend
    }
  }
}

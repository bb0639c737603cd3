import test_tabs { BrowserTab, TestColor, wait }
import ./helpers {
  color_at, color_of, drag, has_leaves_of, open_game, open_level, open_wild, pixel_of, point_to,
  press_all,
}
import ./hex { Cell }
import ./level { Level }
import ./picture/blade { Blade }
import ./point { center_of }
import ./samples { first_seam, soft_and_stiff, the_anchor, three_walls, tug_of_war }
import ./wild
import ./wild_name { Scale, WildName }

with test_tabs

// The columns of the first level's top row in which a leaf is drawn.
fn top_row(tab: BrowserTab) -> List<Int> {
  wait(1s)
  [-1, 0, 1, 2, 3, 4].filter(q => is_leaf(color_of(tab, first_seam, Cell { q, r: -1 })))
}

// An ant may be standing on the leaf. The only other solid thing is the white arrow of the first
// drag.
fn is_leaf(color: TestColor) -> Bool { color.a == 255 and color.b < 240 }

test "the leaves are drawn where they're hauled to, and spring back when they're let go" {
  tab = open_game()
  expect top_row(tab) == [-1, 3, 4]
  press_all(tab, "right h h h")
  expect top_row(tab) == [1, 2, 3]
  tab.press("l")
  expect top_row(tab) == [-1, 3, 4]
}

test "going back to a branch that has grown draws its own leaves" {
  set_time_limit(120s)
  tab = open_wild("large-1")
  for (ending, scale) in [("small-1", Scale.small), ("large-1", :large), ("small-1", :small)] {
    tab.visit("/#{ending}")
    wait(300ms)
    expect has_leaves_of(tab, wild.grow(WildName { scale, number: 1 }))
  }
}

test "with reduced motion, a leaf is in its new place on the next frame" {
  tab = open_game()
  tab.set_reduced_motion(true)
  press_all(tab, "right h h")
  wait(110ms)
  expect color_of(tab, first_seam, Cell { q: -1, r: -1 }).a == 0
}

test "a seam is drawn in white, across the edge that was stitched" {
  tab = open_game()
  press_all(tab, "right h h h s")
  wait(2s)
  color = color_at(
    tab,
    first_seam,
    center_of(Cell { q: 1, r: -1 }).toward(center_of(Cell { q: 2, r: -1 }), 0.5),
  )
  expect color.r > 200 and color.g > 200 and color.b > 200
}

test "ants fill the gap while the chain is stretched, two to a cell" {
  tab = open_game()
  tab.set_reduced_motion(true)
  tab.press("right")
  wait(200ms)

  // These are the middles of their gasters. A waist is too thin to find in a small window.
  posts =
    List.filled_by(6, i => center_of(Cell { r: -1 }) + Point { x: 31.6 * F64(i) - 28.3, y: 1.0 })
  expect posts.all(post => is_orange(color_at(tab, first_seam, post)))
  tab.press("l")
  wait(200ms)
  expect not posts.any(post => is_orange(color_at(tab, first_seam, post)))
}

fn is_orange(color: TestColor) -> Bool {
  color.a == 255 and color.r > color.g + 40 and color.g > color.b
}

test "a chamber is tinted while the ants hold it, and lined once it's the queen's" {
  tab = open_game()
  inside = center_of(Cell { q: 1, r: 0 }) + Point { x: 18.0, y: -14.0 }
  press_all(tab, "right h h h")
  wait(1s)
  expect 40 < color_at(tab, first_seam, inside).a < 140
  tab.press("s")
  wait(1s)
  expect color_at(tab, first_seam, inside).a == 255
}

test "outlines show where the chain would haul the leaves to" {
  tab = open_game()
  tab.press("right")
  wait(1s)

  // In the middle row, A goes from -2 to 0, and B from 4 to 3.
  expect [-1, 0, 1, 2, 3].filter(q => color_of(tab, first_seam, Cell { q, r: 0 }).a > 0) == [0, 3]
}

// A place on the badge of a leaf, when that has moved some notches east.
fn badge_color(
  tab: BrowserTab,
  leaf: Size,
  notches: Int,
  x: F64,
  level: Level = first_seam,
) -> TestColor {
  middle = Blade(level.leaves[leaf].spine).middle() + center_of(Cell { q: notches })
  color_at(tab, level, middle + Point { x, y: 8.0 })
}

test "the softer side's badge is lit, and a dot goes out for each notch of bend" {
  tab = open_game()
  tab.resize(1280, 800)
  tab.set_reduced_motion(true)
  press_all(tab, "right h h")
  wait(200ms)
  expect is_orange(badge_color(tab, 1, 0, 12.0)) and not is_orange(badge_color(tab, 0, 2, 12.0))
  expect [-7.0, 0.0, 7.0].map(x => badge_color(tab, 0, 2, x).b > 200) == [true, false, false]
}

// How bright each point of a small grid is, over the number on a leaf that hasn't moved.
fn number_on(tab: BrowserTab, level: Level, leaf: Size) -> List<Int> {
  tab.resize(1280, 800)
  tab.set_reduced_motion(true)
  wait(200ms)
  corner = Blade(level.leaves[leaf].spine).middle() + Point { x: 1.5, y: -9.0 }
  List.filled_by(
    35,
    i => color_at(tab, level, corner + Point { x: F64(i % 5), y: F64(i / 5) } * 2.0).b,
  )
}

fn difference(a: [Int], b: [Int]) -> Int { List.filled_by(a.size, i => (a[i] - b[i]).abs()).sum() }

test "a badge shows the stiffness of its whole side" {
  set_time_limit(120s)

  // Fonts differ, so the digits are learned from a level with one loose leaf of each age.
  samples = open_level(soft_and_stiff)
  digits = [(2, 0), (1, 1), (4, 2)].map(
    ((digit, leaf)) => (digit, number_on(samples, soft_and_stiff, leaf))
  )
  samples.close()

  tab = open_level(the_anchor)
  tab.click("Stitch A to C")
  shown = [0, 1, 2].map(leaf => {
    seen = number_on(tab, the_anchor, leaf)
    digits.min_by(((_, sample)) => difference(sample, seen)).map(((digit, _)) => digit)
  })

  expect shown == [some(4), some(2), some(4)]
}

// A level in a large window, in which nothing moves by itself.
fn open_still(level: Level) -> BrowserTab {
  tab = open_level(level)
  tab.resize(1280, 800)
  tab.set_reduced_motion(true)
  tab
}

test "every badge of the side that gives way is lit" {
  tab = open_still(the_anchor)
  tab.click("Stitch A to C")
  drag(tab, the_anchor, Cell { q: -2, r: 2 }, Cell { q: 2, r: 2 })
  press_all(tab, "h h")
  wait(200ms)
  lit = [(0, 0), (1, -2), (2, 0)].map(
    ((leaf, notches)) => is_orange(badge_color(tab, leaf, notches, 12.0, level: the_anchor))
  )
  expect lit == [true, false, true]
}

test "the mark that Stitch is for is whiter than the others" {
  tab = open_still(three_walls)
  drag(tab, three_walls, Cell { q: 1, r: 1 }, Cell { q: -2, r: 1 })
  a_to_b = center_of(Cell { q: -1, r: 1 }) + Point { x: 30.0, y: -7.5 }
  for (keys, expected) in [("h h", 255), ("down", 180)] {
    press_all(tab, keys)
    wait(200ms)
    expect color_at(tab, three_walls, a_to_b).r == expected
  }
}

fn shade_at(tab: BrowserTab, level: Level, cell: Cell) -> (Int, Int, Int) {
  color = color_of(tab, level, cell)
  (color.r, color.g, color.b)
}

test "a drag shows where chains could go, and then what the one that it picks would do" {
  tab = open_still(three_walls)
  (toward_c, toward_b, beside_b) = (Cell { q: 2, r: 0 }, Cell { q: 0, r: 1 }, Cell { q: -1, r: 0 })
  point_to(tab, three_walls, center_of(Cell { q: 1, r: 1 }))
  tab.pointer_down()
  point_to(tab, three_walls, center_of(Cell { q: 1, r: 2 }))
  wait(200ms)
  expect color_of(tab, three_walls, toward_c).a > 60 and color_of(tab, three_walls, beside_b).a == 0

  // This chain takes every ant that there is.
  point_to(tab, three_walls, center_of(Cell { q: -2, r: 1 }))
  wait(200ms)
  expect color_of(tab, three_walls, beside_b).a > 0
  expect shade_at(tab, three_walls, toward_b) == (255, 194, 102)
}

test "a drag is drawn in coral if there are too few ants for it" {
  tab = open_still(the_anchor)
  point_to(tab, the_anchor, center_of(Cell { q: -2, r: -1 }))
  tab.pointer_down()
  point_to(tab, the_anchor, center_of(Cell { q: 4, r: -1 }))
  wait(200ms)
  expect shade_at(tab, the_anchor, Cell { q: -1, r: -1 }) == (255, 132, 104)
}

test "a leaf that's hauled beyond the others stays on a phone's canvas" {
  set_time_limit(120s)
  tab = open_still(tug_of_war)
  tab.resize(844, 390)
  press_all(tab, "s right right h h s right right right right right right right h h h")
  wait(200ms)

  // Leaf C's base has gone two rows above any leaf that grew.
  base = Cell { q: 5, r: -5 }
  expect pixel_of(tab, tug_of_war, center_of(base)).y > 0.0
    and is_leaf(color_of(tab, tug_of_war, base))
}

// Whether the dark ground of a tag is there, just under its words.
fn has_tag(tab: BrowserTab, middle: Point) -> Bool {
  wait(200ms)
  color = color_at(tab, first_seam, middle + Point { y: 8.0 })
  color.a > 220 and color.g < 60
}

test "a drag has a tag while it picks a chain, and a chamber while the ants hold it" {
  tab = open_still(first_seam)
  (gap, heart) = (center_of(Cell { q: 1, r: -1 }), center_of(Cell { q: 1 }) + Point { x: 30.0 })
  point_to(tab, first_seam, center_of(Cell { q: -1, r: -1 }))
  tab.pointer_down()
  expect not has_tag(tab, gap)
  point_to(tab, first_seam, center_of(Cell { q: 3, r: -1 }))
  expect has_tag(tab, gap)

  tab.pointer_up()
  expect not has_tag(tab, heart)
  press_all(tab, "h h h")
  expect has_tag(tab, heart)
}

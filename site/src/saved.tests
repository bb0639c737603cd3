import test_tabs { css }
import ./helpers {
  Figures, Showing, choose_level, drag, figures, first_tile, heading, is_at_start, look_up_progress,
  notice, open_game, open_level, open_wild, position, press_all,
}
import ./hex { Cell }
import ./samples { first_seam, soft_and_stiff, three_walls }

with test_tabs

test "a reload keeps a half-built nest, and of a finished one only the score" {
  set_time_limit(120s)
  tab = open_game()
  press_all(tab, "right h")
  tab.reload()
  expect notice(tab).starts_with("The chain runs from A east to B.")
  expect figures(tab) == Figures { ants: "0", silk: "1", chamber: "0", hauls: "1" }
  expect tab.name_of(css("#branch")).contains("A: stiffness 2,")

  press_all(tab, "h h s")
  expect notice(tab) == "The queen moves in! You closed 2 cells in 3 hauls."
  expect tab.count(css(".result .earned")) == 3
  tab.reload()
  expect is_at_start(tab) and tab.stored(:local, "game/First Seam") is none
  expect look_up_progress(tab) == []
  tab.click("Branches")
  expect tab.count(css(".listed li:first-child .earned")) == 3
}

test "a look at another branch gives back no haul" {
  set_time_limit(120s)
  tab = open_game()
  as_grown = tab.name_of(css("#branch"))
  press_all(tab, "right h l")
  choose_level(tab, three_walls)
  expect is_at_start(tab) and look_up_progress(tab) == ["1. First Seam"]
  choose_level(tab, first_seam)
  expect tab.name_of(css("#branch")) == as_grown
    and figures(tab) == Figures { ants: "6", silk: "1", chamber: "0", hauls: "1" }
  press_all(tab, "right h h h s")
  expect notice(tab) == "The queen moves in! You closed 2 cells in 4 hauls."
  expect tab.count(css(".result .earned")) == 2
}

test "a wild game is kept, and it's no other branch's" {
  set_time_limit(120s)
  tab = open_wild("small-7")
  press_all(tab, "right h")
  left = position(tab)
  tab.visit("/#medium-7")
  expect heading(tab) == "Medium 7" and is_at_start(tab)
  tab.visit("/#small-7")
  tab.reload()
  expect heading(tab) == "Small 7" and position(tab) == left
}

test "Undo goes on after a reload, and is kept too" {
  set_time_limit(120s)
  tab = open_level(soft_and_stiff)
  press_all(tab, "right h h s")
  left = position(tab)
  tab.reload()
  expect position(tab) == left
    and figures(tab) == Figures { ants: "4", silk: "1", chamber: "0", hauls: "2" }
  tab.press("z")
  expect notice(tab).starts_with("The edges meet.") and tab.is_enabled("Stitch A to B")
  expect figures(tab) == Figures { ants: "0", silk: "2", chamber: "0", hauls: "2" }
  tab.reload()
  press_all(tab, "z z z")
  expect is_at_start(tab)
    and figures(tab) == Figures { ants: "4", silk: "2", chamber: "0", hauls: "0" }
}

test "a Haul all is still one step to undo after a reload, or a Restart that's undone" {
  set_time_limit(120s)
  tab = open_game()
  press_all(tab, "right h")
  before = position(tab)
  tab.press("a")
  left = position(tab)
  tab.reload()
  expect position(tab) == left and figures(tab).hauls == "3"
  press_all(tab, "r z z")
  expect position(tab) == before
}

test "a Restart is kept, and so is a nest whose last seam is undone" {
  set_time_limit(120s)
  tab = open_game()
  press_all(tab, "right h r")
  tab.reload()
  expect is_at_start(tab) and look_up_progress(tab) == []
  press_all(tab, "right h h h s z")
  tab.reload()
  expect notice(tab).starts_with("The edges meet.")
    and figures(tab) == Figures { ants: "0", silk: "1", chamber: "2", hauls: "3" }
  tab.click("Branches")
  expect tab.count(css(".listed li:first-child .earned")) == 3
  expect ["Best: 3 hauls", "In progress"].all(
    text => tab.has_text(css(".listed li:first-child"), text)
  )
}

test "Undo has the same steps after a reload, whatever was replaced, let go or restarted" {
  set_time_limit(120s)
  tab = open_game()
  var earlier = List<Showing>()
  for keys in ["right right", "l", "left right", "h r z"] {
    earlier.push(position(tab))
    press_all(tab, keys)
    tab.reload()
  }

  for expected in earlier.reversed() {
    tab.press("z")
    expect position(tab) == expected
  }
}

test "Next opens a kept game without its hint or refusal, and the finished branch starts again" {
  set_time_limit(120s)
  tab = open_level(three_walls)
  press_all(tab, "right h")
  left = position(tab)
  press_all(tab, "t right")
  choose_level(tab, first_seam)
  press_all(tab, "right h h h s")
  tab.click("Next")
  expect position(tab) == left
  choose_level(tab, first_seam)
  expect is_at_start(tab)
}

test "a damaged game, or another branch's, is dropped and costs nothing else" {
  set_time_limit(120s)
  tab = open_game()
  tab.store(:local, "scores", `{"best":{"First Seam":4}}`)
  press_all(tab, "right h")
  choose_level(tab, soft_and_stiff)
  press_all(tab, "right h h s")
  left = position(tab)
  other = tab.stored(:local, "game/Soft and Stiff") else panic("it wasn't kept")
  tab.store(:local, "game/First Seam", each("nonsense", other[..]))
  tab.reload()
  expect position(tab) == left
  choose_level(tab, first_seam)
  tab.reload()
  expect is_at_start(tab) and tab.stored(:local, "scores") == `{"best":{"First Seam":4}}`
  expect look_up_progress(tab) == ["3. Soft and Stiff"]
}

test "two tabs on different branches keep each other's games" {
  set_time_limit(120s)
  (first, second) = (open_game(), open_game())
  press_all(first, "right h")
  choose_level(second, soft_and_stiff)
  press_all(second, "right h h s")
  first.press("h")

  third = open_game()
  expect look_up_progress(third) == ["1. First Seam", "3. Soft and Stiff"]
  for level in [first_seam, soft_and_stiff] {
    choose_level(third, level)
    expect figures(third).hauls == "2"
  }
}

test "two tabs on one branch each play their own game, and the latest change is kept" {
  set_time_limit(120s)
  (first, second) = (open_game(), open_game())
  press_all(first, "right h h")
  expect is_at_start(second)
  press_all(second, "left h")
  expect figures(first).hauls == "2"

  // Neither a refusal nor leaving is a change.
  first.press("right")
  choose_level(first, three_walls)
  choose_level(first, first_seam)
  expect position(first) == position(second) and figures(first).hauls == "1"
}

test "if the browser refuses to save, play goes on, and the tab still keeps its games" {
  set_time_limit(120s)
  tab = open_game()
  tab.press("right")
  tab.set_storage_full(true)
  press_all(tab, "h h")
  choose_level(tab, three_walls)
  tab.press("right")
  expect look_up_progress(tab) == ["1. First Seam", "2. Three Walls"]
  choose_level(tab, first_seam)
  expect figures(tab).hauls == "2"
  press_all(tab, "h s")
  expect notice(tab) == "The queen moves in! You closed 2 cells in 3 hauls."

  // The first save that's allowed has the whole game.
  tab.set_storage_full(false)
  tab.press("z")
  tab.reload()
  expect figures(tab) == Figures { ants: "0", silk: "1", chamber: "2", hauls: "3" }
}

test "a change that couldn't be saved gives way to a later one from another tab" {
  set_time_limit(120s)
  (first, second) = (open_game(), open_game())
  first.set_storage_full(true)
  press_all(first, "right h")
  first.set_storage_full(false)
  press_all(second, "right h h")
  choose_level(first, three_walls)
  choose_level(first, first_seam)
  expect figures(first).hauls == "2"
}

test "a nest earns its stars, and only the best game is kept" {
  set_time_limit(120s)
  tab = open_game()
  press_all(tab, "right h l right h h h s")
  expect tab.name_of(css(".result .stars")) == "2 of 3 stars"
  press_all(tab, "r right h h h s")
  expect tab.count(css(".result .earned")) == 3
  press_all(tab, "r right h h h l right h h h s")
  expect tab.count(css(".result .earned")) == 1

  tab.reload()
  tab.click("Branches")
  expect first_tile(tab) == ("3 of 3 stars", "Best: 3 hauls")
  expect tab.is_visible("3 of 45 stars")
}

test "saved data that makes no sense is passed over" {
  tab = open_game()
  tab.store(:local, "level", `"No Such Branch"`)
  tab.store(:local, "scores", "[1, 2")
  tab.reload()
  tab.click("Branches")
  expect tab.is_visible("0 of 45 stars") and tab.has_text(css(".heading"), "First Seam")
}

test "two tabs keep each other's scores" {
  set_time_limit(120s)
  (first, second) = (open_game(), open_game())
  press_all(first, "right h h h s")
  press_all(second, "right h l right h h h s")
  second.click("Branches")
  expect first_tile(second) == ("3 of 3 stars", "Best: 3 hauls")
}

test "a saved score that no game could earn is passed over, and a real one replaces it" {
  set_time_limit(120s)
  impossible = each(-5, 0, 2)
  tab = open_game()
  tab.store(:local, "scores", `{"best":{"Three Walls":2,"First Seam":` + "{impossible}" + `}}`)
  tab.reload()
  tab.click("Branches")
  expect first_tile(tab) == ("0 of 3 stars", "Par 3") and tab.is_visible("3 of 45 stars")

  press_all(tab, "escape right h l right h h h s")
  tab.reload()
  tab.click("Branches")
  expect first_tile(tab) == ("2 of 3 stars", "Best: 4 hauls") and tab.is_visible("5 of 45 stars")
}

test "a saved score of any size can be shown" {
  tab = open_game()
  tab.store(:local, "scores", `{"best":{"First Seam":9223372036854775807}}`)
  tab.reload()
  tab.click("Branches")
  expect first_tile(tab) == ("1 of 3 stars", "Best: 9,223,372,036,854,775,807 hauls")
}

test "a game that isn't finished saves no score, and Undo doesn't take a saved one back" {
  tab = open_game()
  press_all(tab, "right h h h l")
  expect tab.stored(:local, "scores") is none
  press_all(tab, "z s z")
  expect tab.stored(:local, "scores") == `{"best":{"First Seam":3}}`
}

test "one damaged score costs no other its stars, even after the next nest is saved" {
  set_time_limit(120s)
  tab = open_level(three_walls)
  tab.store(:local, "scores", `{"best":{"First Seam":3,"Three Walls":"two","Soft and Stiff":5}}`)
  tab.reload()
  tab.click("Branches")
  expect tab.texts(css(".levels header p")) == ["5 of 45 stars"]
  expect [1, 2, 3].map(n => tab.count(css(".listed li:nth-child({n}) .earned"))) == [3, 0, 2]

  tab.press("escape")
  drag(tab, three_walls, Cell { q: 1, r: 1 }, Cell { q: -2, r: 1 })
  press_all(tab, "h h s")
  tab.reload()
  tab.click("Branches")
  expect tab.is_visible("8 of 45 stars")
}

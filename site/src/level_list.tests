import test_tabs { BrowserTab, css, role }
import ./helpers { Figures, drag, figures, open_game, open_level, press_all }
import ./hex { Cell }
import ./samples { royal_chamber, three_walls }

with test_tabs

fn first_tile(tab: BrowserTab) -> (Text, Text) {
  tile = ".listed li:first-child"
  (tab.name_of(css("{tile} .stars")), tab.texts(css("{tile} small")).join(""))
}

test "a nest earns its stars, and only the best game is kept" {
  set_time_limit(120s)
  tab = open_game()
  press_all(tab, "right h l right h h h s")
  expect tab.name_of(css(".result .stars")) == "2 of 3 stars"
  press_all(tab, "r right h h h s")
  expect tab.count(css(".result .earned")) == 3
  press_all(tab, "r right h h h l right h h h s")
  expect tab.count(css(".result .earned")) == 1

  tab.reload()
  tab.click("Branches")
  expect first_tile(tab) == ("3 of 3 stars", "Best: 3 hauls")
  expect tab.is_visible("3 of 45 stars")
}

test "Next opens the next level, with nothing to undo, and a reload stays there" {
  tab = open_game()
  press_all(tab, "right h h h s enter")
  expect tab.has_text(css("h2"), "Three Walls") and tab.is_disabled("Undo")
  expect figures(tab) == Figures { ants: "4", silk: "1", chamber: "0", hauls: "0" }
  tab.reload()
  expect tab.has_text(css("h2"), "Branch 2 of 15")
}

test "the list leaves a game alone, unless another level is chosen" {
  tab = open_game()
  press_all(tab, "right h")
  tab.click("Branches")
  expect first_tile(tab) == ("0 of 3 stars", "Par 3")
  press_all(tab, "h enter")
  expect not tab.is_visible(role(:dialog)) and figures(tab).hauls == "1"
}

test "any level can be chosen" {
  expect open_level(royal_chamber).has_text(css("h2"), "The Royal Chamber")
}

test "saved data that makes no sense is passed over" {
  tab = open_game()
  tab.store(:local, "level", `"No Such Branch"`)
  tab.store(:local, "scores", "[1, 2")
  tab.reload()
  tab.click("Branches")
  expect tab.is_visible("0 of 45 stars") and tab.has_text(css(".heading"), "First Seam")
}

test "two tabs keep each other's scores" {
  set_time_limit(120s)
  (first, second) = (open_game(), open_game())
  press_all(first, "right h h h s")
  press_all(second, "right h l right h h h s")
  second.click("Branches")
  expect first_tile(second) == ("3 of 3 stars", "Best: 3 hauls")
}

test "a saved score that no game could earn is passed over, and a real one replaces it" {
  set_time_limit(120s)
  impossible = each(-5, 0, 2)
  tab = open_game()
  tab.store(:local, "scores", `{"best":{"Three Walls":2,"First Seam":` + "{impossible}" + `}}`)
  tab.reload()
  tab.click("Branches")
  expect first_tile(tab) == ("0 of 3 stars", "Par 3") and tab.is_visible("3 of 45 stars")

  press_all(tab, "escape right h l right h h h s")
  tab.reload()
  tab.click("Branches")
  expect first_tile(tab) == ("2 of 3 stars", "Best: 4 hauls") and tab.is_visible("5 of 45 stars")
}

test "a saved score of any size can be shown" {
  tab = open_game()
  tab.store(:local, "scores", `{"best":{"First Seam":9223372036854775807}}`)
  tab.reload()
  tab.click("Branches")
  expect first_tile(tab) == ("1 of 3 stars", "Best: 9,223,372,036,854,775,807 hauls")
}

test "a game that isn't finished saves no score, and Undo doesn't take a saved one back" {
  tab = open_game()
  press_all(tab, "right h h h l")
  expect tab.stored(:local, "scores") is none
  press_all(tab, "z s z")
  expect tab.stored(:local, "scores") == `{"best":{"First Seam":3}}`
}

test "one damaged score costs no other its stars, even after the next nest is saved" {
  set_time_limit(120s)
  tab = open_level(three_walls)
  tab.store(:local, "scores", `{"best":{"First Seam":3,"Three Walls":"two","Soft and Stiff":5}}`)
  tab.reload()
  tab.click("Branches")
  expect tab.texts(css(".levels header p")) == ["5 of 45 stars"]
  expect [1, 2, 3].map(n => tab.count(css(".listed li:nth-child({n}) .earned"))) == [3, 0, 2]

  tab.press("escape")
  drag(tab, three_walls, Cell { q: 1, r: 1 }, Cell { q: -2, r: 1 })
  press_all(tab, "h h s")
  tab.reload()
  tab.click("Branches")
  expect tab.is_visible("8 of 45 stars")
}

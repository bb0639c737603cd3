import clock { FakeClock }
import test_tabs { BrowserTab, becomes_true, css, role, wait }
import ./helpers {
  Figures, Showing, captions, choose_level, figures, heading, is_at_start, notice, open_game,
  open_wild, position, press_all, tiles_in_progress, type_name, visit_wild,
}
import ./player { follow_hints }
import ./samples { first_seam }
import ./wild

with test_tabs

fn press_wild(tab: BrowserTab, button: Str) -> Text {
  tab.click("Branches")
  tab.click(role(:button, button))
  heading(tab)
}

// Opens Branches, and gives the wild ones that it lists once they've all grown.
fn listed(tab: BrowserTab) -> List<Text> {
  tab.click("Branches")
  expect becomes_true(2s, () => tab.count(css(".wild .stars")) == tab.count(css(".wild .tile")))
  tab.texts(css(".wild .tile b"))
}

// All that the page says about a branch at its start.
fn start_of(tab: BrowserTab) -> (Showing, Figures) { (position(tab), captions(tab)) }

test "a typed name opens the same branch as its link does in another browser, on another day" {
  set_time_limit(120s)
  first = open_game()
  type_name(first, "Medium", " 004821 ")
  expect heading(first) == "Medium 4821" and first.address() == "/#medium-4821"
  first.click("Copy link")
  expect first.copied()?.ends_with("/#medium-4821") == true
  start = start_of(first)
  _ = follow_hints(first, WildName { scale: :medium, number: 4821 }, stops_at_seam: true)
  expect start_of(first) != start
  first.close()

  wait(48h)
  second = open_game(browser: "other")
  type_name(second, "Large", "7")
  expect heading(second) == "Large 7"
  second.visit("/#MEDIUM-04821")
  expect heading(second) == "Medium 4821" and start_of(second) == start
  expect figures(second).hauls == "0"
}

test "what isn't a number opens nothing, and typing it makes no move" {
  set_time_limit(120s)
  tab = open_game()
  press_all(tab, "right h")
  tab.click("Branches")
  for typed in ["0", "1000000", "-3", "1.5", "12a", "hz", ""] {
    tab.type("Number", typed)
    expect tab.texts(css(".wild [role=alert]")) == []
    tab.press("enter")
    expect tab.texts(css(".wild [role=alert]")) == ["Enter a number from 1 to 999999."]
  }

  tab.click("Close")
  expect heading(tab).ends_with("First Seam") and figures(tab).hauls == "1"
}

test "each size's button opens another branch of that size" {
  set_time_limit(120s)
  tab = open_game()
  for size in ["Small", "Medium", "Large"] {
    first = press_wild(tab, size)
    second = press_wild(tab, size)
    expect first.starts_with("{size} ") and second.starts_with("{size} ") and first != second
  }
}

// This is 23:59 on 9 January 2027 in Tokyo.
test "Today goes by the local date, and midnight doesn't change an open game"
    with Clock = FakeClock { ms: 1_799_506_740_000 } {
  set_time_limit(120s)
  tokyo = open_game(zone: "Asia/Tokyo")
  expect press_wild(tokyo, "Today") == "Medium 270109"
  tokyo.press("right")
  tokyo.hide()
  wait(2m)
  tokyo.show()
  expect heading(tokyo) == "Medium 270109" and notice(tokyo).starts_with("The chain runs")
  expect press_wild(tokyo, "Today") == "Medium 270110"
  expect listed(tokyo) == ["Medium 270110", "Medium 270109"]
  expect tiles_in_progress(tokyo) == ["Medium 270109"]

  london = open_game(browser: "other", zone: "Europe/London")
  expect press_wild(london, "Today") == "Medium 270109"
}

test "the hints lead to each link's nest at par, and the list has their stars apart from the 45" {
  set_time_limit(300s)
  tab = open_game()
  var bests = List<Text>()
  for (ending, leaves) in [("small-1", 4), ("medium-500000", 5), ("large-999999", 6)] {
    visit_wild(tab, ending)
    expect figures(tab).chamber == "0" and figures(tab).hauls == "0"
    expect tab.name_of(css("#branch")).split(':').list().size == leaves + 1
    expect follow_hints(tab, wild_name.from_ending(ending) else panic("that isn't a link")) >= 2
    expect notice(tab).starts_with("The queen moves in!") and tab.count(css(".result .earned")) == 3
    expect captions(tab).hauls == "par {figures(tab).hauls}"
    bests.insert(0, "Best: {figures(tab).hauls} hauls")
  }

  tab.reload()
  _ = heading(tab)
  expect listed(tab) == ["Large 999999", "Medium 500000", "Small 1"]
  expect tab.count(css(".wild .earned")) == 9 and tab.texts(css(".wild .tile small")) == bests
  expect [1, 2, 3].map(n => tab.count(css(".wild li:nth-child({n}) polygon"))) == [6, 5, 4]
  expect tab.is_visible("0 of 45 stars") and tab.count(css(".listed .earned")) == 0
}

test "a game outlasts its place in the list, and damage to the list" {
  set_time_limit(300s)
  tab = open_wild("small-7")
  name = WildName { scale: :small, number: 7 }
  _ = follow_hints(tab, name, stops_at_seam: true)
  left = position(tab)
  visit_wild(tab, "medium-7")
  expect is_at_start(tab)
  for number in 11..=19 { visit_wild(tab, "small-{number}") }
  expect listed(tab) == List.filled_by(9, i => "Small {19 - i}") + ["Medium 7"]
  tab.click("Close")

  // A tab that's open would only write its own copy of the list back.
  tab.store(:local, "wild", "nonsense")
  tab.visit("/?anew#small-7")
  expect heading(tab) == "Small 7" and position(tab) == left
  for _ in 0..5 { tab.press("z") }
  expect is_at_start(tab) and listed(tab) == ["Small 7"]
  expect tab.texts(css(".wild .tile small")) == ["Par {wild.grow(name).par}"]
}

test "a branch that's left before it has grown isn't listed, and Next lists another first" {
  set_time_limit(300s)
  tab = open_game()
  type_name(tab, "Large", "40")
  expect notice(tab) == "Large 40 is growing…"
  choose_level(tab, first_seam)
  wait(10s)
  expect heading(tab).ends_with("First Seam") and is_at_start(tab)

  type_name(tab, "Small", "2")
  expect heading(tab) == "Small 2"
  _ = follow_hints(tab, WildName { scale: :small, number: 2 })
  tab.click("Next")
  next = heading(tab)
  expect next.starts_with("Small ") and next != "Small 2" and is_at_start(tab)
  expect listed(tab) == [next, "Small 2"]
  expect [1, 2].map(n => tab.count(css(".wild li:nth-child({n}) .earned"))) == [0, 3]
}

test "two tabs share the list, and keep each other's wild games" {
  set_time_limit(120s)
  (first, second) = (open_wild("small-1"), open_wild("small-11"))
  expect listed(first) == ["Small 11", "Small 1"]
  second.press("right")
  expect tiles_in_progress(first) == ["Small 11"]
  first.click(css(".wild li:nth-child(2) button"))
  press_all(first, "left")
  expect listed(second) == ["Small 1", "Small 11"] and second.count(css(".in-progress")) == 2
  second.click(css(".wild li:first-child button"))
  expect heading(second) == "Small 1" and position(second) == position(first)
}

test "if the browser refuses to save, wild branches still open, and the tab keeps their games" {
  set_time_limit(120s)
  tab = open_game()
  tab.set_storage_full(true)
  type_name(tab, "Small", "1")
  expect heading(tab) == "Small 1"
  tab.press("right")
  type_name(tab, "Small", "2")
  expect heading(tab) == "Small 2" and listed(tab) == ["Small 2", "Small 1"]
  expect tiles_in_progress(tab) == ["Small 1"]
}

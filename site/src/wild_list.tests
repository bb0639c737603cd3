import clock { FakeClock }
import test_tabs { BrowserTab, css, role, wait }
import ./helpers { figures, heading, notice, open_game, open_level, press_all }
import ./hints { follow_hint }
import ./saved { position }
import ./wild

with test_tabs

fn press_wild(tab: BrowserTab, button: Str) -> Text {
  tab.click("Branches")
  tab.click(role(:button, button))
  heading(tab)
}

pub fn type_name(tab: BrowserTab, size: Str, number: Str) {
  tab.click("Branches")
  tab.type("Size", size)
  tab.type("Number", number)
  tab.click("Open")
}

// All that the page says about a branch at its start.
fn start_of(tab: BrowserTab) -> List<Text> { position(tab) + tab.texts(css(".supplies small")) }

test "a typed name opens the same branch as its link does in another browser, on another day" {
  set_time_limit(120s)
  first = open_game()
  type_name(first, "Medium", " 004821 ")
  expect heading(first) == "Medium 4821" and first.address() == "/#medium-4821"
  start = start_of(first)
  level = wild.grow(WildName { scale: :medium, number: 4821 })
  var game = level.start()
  _ = follow_hint(first, level, edit game)
  expect start_of(first) != start
  first.close()

  wait(48h)
  second = open_game(browser: "other")
  type_name(second, "Large", "7")
  expect heading(second) == "Large 7"
  second.visit("/#MEDIUM-04821")
  expect heading(second) == "Medium 4821" and start_of(second) == start
  expect figures(second)[3] == "0"
}

test "what isn't a number opens nothing, and typing it makes no move" {
  set_time_limit(120s)
  tab = open_game()
  press_all(tab, "right h")
  tab.click("Branches")
  for typed in ["0", "1000000", "-3", "1.5", "12a", "hz", ""] {
    tab.type("Number", typed)
    expect tab.texts(css(".wild [role=alert]")) == []
    tab.press("enter")
    expect tab.texts(css(".wild [role=alert]")) == ["Enter a number from 1 to 999999."]
  }

  tab.click("Close")
  expect heading(tab).ends_with("First Seam") and figures(tab)[3] == "1"
}

test "each size's button opens another branch of that size" {
  set_time_limit(120s)
  tab = open_game()
  for size in ["Small", "Medium", "Large"] {
    first = press_wild(tab, size)
    second = press_wild(tab, size)
    expect first.starts_with("{size} ") and second.starts_with("{size} ") and first != second
  }
}

// This is 23:59 on 9 January 2027 in Tokyo.
test "Today goes by the local date, and midnight doesn't change an open game"
    with Clock = FakeClock { ms: 1_799_506_740_000 } {
  set_time_limit(120s)
  tokyo = open_game(zone: "Asia/Tokyo")
  expect press_wild(tokyo, "Today") == "Medium 270109"
  tokyo.press("right")
  tokyo.hide()
  wait(2m)
  tokyo.show()
  expect heading(tokyo) == "Medium 270109" and notice(tokyo).starts_with("The chain runs")
  expect press_wild(tokyo, "Today") == "Medium 270110"

  london = open_game(browser: "other", zone: "Europe/London")
  expect press_wild(london, "Today") == "Medium 270109"
}

test "on a phone, the wild branches are a tap away wherever the list opens" {
  set_time_limit(120s)
  tab = open_level(each(0, 14))
  tab.resize(320, 600)
  tab.click("Branches")
  jump = tab.bounding_box(role(:button, "Wild"))
  expect 0.0 <= jump.y < 100.0 and not tab.overflows_horizontally(css(".levels"))
  tab.click(role(:button, "Wild"))
  expect ["Today", "Open"].all(it => jump.y + jump.height < tab.bounding_box(it).y < 500.0)
}

import test_tabs { BrowserTab, role }
import ./helpers {
  choose_level, figures, heading, is_at_start, notice, open_game, open_wild, press_all, type_name,
}
import ./samples { first_seam, soft_and_stiff, three_walls }

with test_tabs

fn has_complaint(tab: BrowserTab) -> Bool {
  tab.texts(role(:alert)).has("That link isn't a branch.")
}

test "a link opens in a tab that's already open, whatever its capitals and zeros" {
  set_time_limit(120s)
  tab = open_game(address: "/?from=friend")
  tab.press("right")
  tab.visit("/?from=friend#MEDIUM-04821")
  expect heading(tab) == "Medium 4821" and tab.address() == "/?from=friend#medium-4821"
  expect is_at_start(tab)
  choose_level(tab, first_seam)
  expect tab.address() == "/?from=friend" and notice(tab).starts_with("The chain runs")
}

test "an ending that names no branch leaves the player where they were, and says so" {
  set_time_limit(120s)
  is_new_tab = each(false, true)
  first = open_game()
  press_all(first, "right h")
  for ending in ["medium-0", "large-1000000", "huge-3", "small-", "%", "branch"] {
    tab = if is_new_tab { open_game(address: "/#{ending}") } else { first }
    if not is_new_tab { tab.visit("/#{ending}") }
    expect heading(tab).ends_with("First Seam") and figures(tab).hauls == "1" and has_complaint(tab)
    if is_new_tab { tab.close() }
  }
}

test "a bad link's notice outlasts a hint and a refusal, but not a move or a choice" {
  set_time_limit(120s)
  tab = open_game(address: "/#huge-3")
  press_all(tab, "t h")
  expect has_complaint(tab)
  if each(false, true) { tab.press("right") } else { choose_level(tab, first_seam) }
  expect not has_complaint(tab) and tab.address() == "/"
}

test "on a wild branch, a bad or empty ending gives way to the branch's own" {
  set_time_limit(120s)
  first = open_wild("small-3")
  first.visit("/#")
  expect first.address() == "/#small-3" and not has_complaint(first)
  first.visit("/#huge-3")
  for tab in [first, open_game(address: "/#huge-3")] {
    expect heading(tab) == "Small 3" and tab.address() == "/#small-3" and has_complaint(tab)
  }
}

test "a link wins over the branch chosen last, which is otherwise the one that opens" {
  set_time_limit(120s)
  (first, second) = (open_wild("large-12"), open_game())
  choose_level(second, three_walls)
  first.reload()
  expect heading(first) == "Large 12"
  choose_level(first, soft_and_stiff)
  first.reload()
  expect heading(first).ends_with("Soft and Stiff") and first.address() == "/"

  first.visit("/#small-3")
  third = open_game()
  expect heading(third) == "Small 3" and third.address() == "/#small-3"
}

test "Copy link copies the whole address, with no moves, and only a wild branch has it" {
  set_time_limit(120s)
  tab = open_wild("Small-007")
  press_all(tab, "right h")
  tab.click("Copy link")
  (scheme, some(rest)) = (tab.copied() else "").cut_text("://") else panic("that's no address")
  expect scheme.starts_with("http") and rest.cut('/').1 == "#small-7"
  expect tab.is_visible("Link copied.")
  choose_level(tab, first_seam)
  expect not tab.is_visible("Copy link")
}

// A test's address can't begin with two slashes, but the browser makes that of `/.//`.
test "a doubled slash or a backslash in the address doesn't keep the old branch in the link" {
  set_time_limit(120s)
  tab = open_game(address: each("/.//#small-5", `/?a=b\c#small-5`))
  expect heading(tab) == "Small 5"
  type_name(tab, "Medium", "4821")
  expect heading(tab) == "Medium 4821"
  tab.click("Copy link")
  expect tab.is_visible("Link copied.") and tab.copied()?.ends_with("#medium-4821") == true
  expect tab.address().ends_with("#medium-4821")
  tab.reload()
  expect heading(tab) == "Medium 4821"

  choose_level(tab, first_seam)
  expect not tab.address().has('#')
  tab.reload()
  expect heading(tab).ends_with("First Seam")
}

test "from any address, the address and the link follow the branch, and the link opens it" {
  set_time_limit(300s)
  tab = open_game(
    address: each(
      "/index.html?",
      "/.//",
      "/.///index.html",
      `/.\\#huge-3`,
      `/?a=\\b&c=//d`,
      `/.//?é=%5C%zz"{ }\#a\b`,
    )
  )
  for (size, ending) in [("Small", "#small-5"), ("Medium", "#medium-5")] {
    type_name(tab, size, "5")
    expect heading(tab) == "{size} 5" and tab.address().ends_with(ending)
  }

  tab.click("Copy link")
  expect tab.is_visible("Link copied.")
  (_, some(rest)) = (tab.copied() else "").cut_text("://") else panic("that's no address")
  link = "/{rest.cut('/').1 else ""}"
  expect link == tab.address()
  choose_level(tab, first_seam)
  expect not tab.address().has('#')
  tab.close()
  expect heading(open_game(address: link, browser: "friend")) == "Medium 5"
}

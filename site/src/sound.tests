import test_tabs { BrowserTab }
import ./helpers {
  Silence, choose_level, hint, notice, open_game, open_level, open_phone, press_all,
}
import ./samples { first_seam, soft_and_stiff, three_walls, tug_of_war }

with test_tabs, Speaker = Silence {}

// How many notes each of the keys starts.
fn notes_of(tab: BrowserTab, keys: Str) -> List<Int> {
  keys.split(' ').list().map(key => {
    before = Speaker.pluck.calls.size
    tab.press(key)
    Speaker.pluck.calls.size - before
  })
}

test "each move and each refusal starts its notes" {
  expect notes_of(open_game(), "h right h l right h h h s") == [2, 3, 1, 3, 3, 1, 1, 1, 5]
}

test "a seam that doesn't finish the nest sounds, and so do the page's own refusals" {
  expect notes_of(open_level(soft_and_stiff), "s right h right h s") == [2, 3, 1, 2, 1, 5]
}

test "Haul all sounds once, with the note of its last notch, or else as a refusal" {
  tab = open_game()
  expect notes_of(tab, "a right h h h") == [2, 3, 1, 1, 1]
  last_notch = Speaker.pluck.calls.last()?.args
  expect notes_of(tab, "z z z a") == [0, 0, 0, 1] and Speaker.pluck.calls.last()?.args == last_notch
  expect notes_of(tab, "a") == [2]
}

test "a Haul all that stops short has its last notch's note, and no refusal's" {
  tab = open_level(tug_of_war)
  expect notes_of(tab, "right right right right right right h h")[6..] == [1, 1]
  last_notch = Speaker.pluck.calls.last()?.args
  expect notes_of(tab, "z z a") == [0, 0, 1] and Speaker.pluck.calls.last()?.args == last_notch
}

test "on a narrow phone, a tap on Haul all sounds one note, and the hint keeps up" {
  set_time_limit(120s)
  tab = open_phone(320, 640)
  press_all(tab, "right t")
  expect hint(tab) == "Hint: haul 3 times, then stitch A to B."
  before = Speaker.pluck.calls.size
  tab.tap("Haul all")
  expect hint(tab) == "Hint: stitch A to B." and Speaker.pluck.calls.size == before + 1
}

test "with the sound off, nothing starts a note" {
  tab = open_game()
  tab.click("Sound")
  expect notes_of(tab, "h right h l right h h h s") == [0; 9]
  expect notice(tab).starts_with("The queen moves in!")
}

test "the sound stays off after a reload" {
  tab = open_game()
  expect tab.attribute("Sound", "aria-pressed") == "true"
  tab.click("Sound")
  tab.reload()
  expect tab.attribute("Sound", "aria-pressed") == "false"
}

test "a kept game opens without a sound" {
  tab = open_game()
  expect notes_of(tab, "right h") == [3, 1]
  tab.reload()
  choose_level(tab, three_walls)
  choose_level(tab, first_seam)
  expect Speaker.pluck.calls.size == 4 and notes_of(tab, "h") == [1]
}

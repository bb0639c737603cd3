import ./levels

test "a name has a title and an ending" {
  name = WildName { scale: :medium, number: 4821 }
  expect name.title() == "Medium 4821" and name.ending() == "medium-4821"
}

test "a name reads back from its title and from its ending" (name: WildName) {
  expect from_title(name.title()) == name and from_ending(name.ending()) == name
}

test "none of the 15 has a wild branch's title" {
  expect levels.all.all(level => from_title(level.name) is none)
}

test "a link's capitals and leading zeros don't matter" {
  expect from_ending("MEDIUM-04821") == WildName { scale: :medium, number: 4821 }
  expect from_ending("Large-{"0".repeat(40)}999999") == WildName { scale: :large, number: 999_999 }
}

test "an ending that isn't a size, a hyphen and a number in range is no branch" {
  ending = each(
    "medium-0",
    "large-1000000",
    "huge-3",
    "small-",
    "small",
    "-3",
    "small--3",
    "small-+3",
    "small-3-4",
    "small- 3",
    "small-3 ",
    "small 3",
    "small-1e3",
    "small-{"9".repeat(40)}",
  )
  expect from_ending(ending) is none
}

test "a typed number may have leading zeros and surrounding spaces" {
  expect [" 004821 ", "1", "999999", "\u{a0}7\u{3000}", "{"0".repeat(40)}12"].map(typed_number)
    == [some(4821), some(1), some(999_999), some(7), some(12)]
}

test "typed text that isn't just digits from 1 to 999999 is no number" {
  text = each("0", "1000000", "-3", "+3", "1.5", "12a", "", " ", "1 2", "1,000", "1_0", "1e3")
  expect typed_number(text) is none
}

test "a day's branch is the Medium with its date as YYMMDD" {
  (date, title) = each(
    ("2027-01-09", "Medium 270109"),
    ("2099-12-31", "Medium 991231"),
    ("2100-01-01", "Medium 101"),
  )
  expect of_day(Date.parse(date) else panic("that isn't a date")).title() == title
}

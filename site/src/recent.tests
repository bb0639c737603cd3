fn small(number: wild_name.Number) -> WildName { WildName { scale: :small, number } }

test "the latest wild branch is listed first, and only once" {
  var recent = Recent { titles: ["Small 1", "Large 2", "Small 2", "Small 3"] }
  recent.put_first(small(2))
  expect recent.titles == ["Small 2", "Small 1", "Large 2", "Small 3"]
}

test "the eleventh wild branch drops off the list" {
  titles = List.filled_by(10, i => "Large {i + 1}")
  var recent = Recent { titles }
  recent.put_first(small(1))
  expect recent.titles == ["Small 1"] + titles[..9]
}

test "repeats, and what isn't a wild branch, are passed over" {
  recent = Recent { titles: ["Small 0", "Small 4", "First Seam", "Small 04", "", "Small 5"] }
  expect recent.names() == [small(4), small(5)]
}

import ./levels

// Each of these can stand where a score does, and none is a whole number of hauls.
const damage: List<Text> = [
  `"two"`, `"9"`, `"\ud800"`, "null", "true", "9.5", "1e999", "99999999999999999999", "[9]",
  `{"a":9,"a":9}`, "[".repeat(500) + "]".repeat(500),
]

type Entry = missing | over_par(u8) | damaged(u8) | nested(json.Sample)

test "each score is read as it was saved, whatever has become of the others" (
  entries: [Entry; 15],
) {
  var members = List<Text>()
  for i, entry in entries {
    value = match entry {
      :missing => continue
      :over_par(extra) => "{levels.all[i].par + extra}"
      :damaged(kind) => damage[kind % damage.size]
      :nested(sample) => "[{sample.tree().json()}]"
    }

    members.push("{json.quote(levels.all[i].name)}:{value}")
  }

  found = from_text(`{"best":{` + members.join(",") + "}}") else Scores()
  for i, entry in entries {
    expected = if entry is :over_par(extra) { some(levels.all[i].par + extra) } else { none }
    expect found.best_at(levels.all[i]) == expected
  }

  expect from_text(json.encode(found)) == found
}

test "a damaged name costs no other score" {
  name = each("Three Walls", "", `\ud800`)
  found = from_text(`{"best":{"First Seam":3,"Three Walls":2,"` + name + `":2}}`)
  expect found?.best_at(levels.all[0]) == 3
}

test "a whole number counts however it's written" {
  expect from_text(`{"best":{"First Seam":3.0}}`)?.best_at(levels.all[0]) == 3
}

test "text that isn't a table of scores can't be read" {
  expect from_text(each("", "[1, 2", "[]", `{"best":3}`, `{"best":{"First Seam":3`)) is none
}

import ./choices
import ./levels
import ./samples { random_move }

const stretch = `{"stretch":[{"leaf":0,"part":0},"east"]}`
const stitch = `{"stitch":{"a":{"leaf":0,"part":0},"b":{"leaf":1,"part":3}}}`
const haul = `"haul"`
const haul_all = `"haul_all"`

fn first_seam_after(moves: [Str]) -> Attempt? {
  from_text(levels.all[0], `{"level":"First Seam","moves":[` + moves.join(",") + "]}")
}

test "a game is read from its moves" {
  expect first_seam_after([stretch, haul, `"release"`, stretch, haul])?.game().hauls == 2
}

test "a Haul all is kept as one step, and one that would be refused drops the game" {
  attempt = first_seam_after([stretch, haul, haul_all]) else panic("it was dropped")
  expect [0, 1, 2].map(undos => attempt.earlier(undos).hauls) == [3, 1, 0]
  expect first_seam_after([stretch, haul_all, haul_all]) is none
}

test "one move that's damaged or refused drops the whole game" {
  bad = each(
    stretch,
    stitch,
    "null",
    `"hall"`,
    "[".repeat(100_000),
    `"release",` + stretch.replace("0", each("-1", "7", "72057594037927936", "1e99")),
  )
  expect first_seam_after([stretch, haul, bad]) is none
}

test "a finished nest isn't opened, and nor is a game that went on after one" {
  var attempt = first_seam_after([stretch, haul, haul, haul]) else panic("it was dropped")
  attempt.play(:stitch(choices.seams(attempt.game())[0]))
  expect attempt.game().nest() is not none and to_text(levels.all[0], attempt) is none
  expect json.encode(KeptGame { level: "First Seam", moves: attempt.moves }).contains(stitch)
  expect first_seam_after([stretch, haul, haul, haul, stitch]) is none
  expect first_seam_after([stretch, haul, haul, haul, stitch, stretch]) is none
}

test "a game comes back whole on its own level, and not on another or from a part of its text" {
  level = levels.all[each(0..levels.all.size)]
  var attempt = Attempt(level.start())
  for _ in 0..40 {
    if attempt.game().nest() is not none { break }
    attempt.play(random_move(attempt.game())) catch _ { continue }
    text = to_text(level, attempt) else break
    expect from_text(level, text) == attempt
    expect levels.all.count(other => from_text(other, text) is not none) == 1
    expect from_text(level, text.first_bytes(Random.below(text.size))) is none
  }

  expect (to_text(level, attempt) is none) == (attempt.game().nest() is not none)
}

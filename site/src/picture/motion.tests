import ../leaf { Leaf }

test "a leaf overshoots a little and comes to rest, at any frame rate" {
  frame = each(0.007, 0.016, 0.1)
  var branch = Branch.of([Leaf(:young, 0, 0, [:east])]) else panic("the leaves overlap")
  var motion = Motion(branch), farthest = 0.0
  branch.pull(0, :east)
  while motion.seconds < 1.5 {
    motion.advance(branch, frame)
    farthest = max(farthest, motion.shift(0).x)
  }

  expect 62.0 < farthest < 75.0
  expect motion.shift(0).distance(Point { x: 60.0 }) < 0.1
}

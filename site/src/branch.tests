// Three short leaves in a row, which each point southeast, with a gap of one between them.
fn three_leaves() -> Branch {
  leaves = [
    Leaf(:young, 0, 0, [:southeast]),
    Leaf(:grown, 2, 0, [:southeast]),
    Leaf(:old, 4, 0, [:southeast]),
  ]

  Branch.of(leaves) else panic("the leaves overlap")
}

fn seam_between(a: Size, b: Size) -> Seam {
  Seam { a: Spot { leaf: a, part: 0 }, b: Spot { leaf: b, part: 0 } }
}

fn columns(branch: Branch) -> List<Int> { branch.leaves.map(leaf => leaf.cells()[0].q) }

test "leaves can't grow through each other" {
  expect Branch.of([Leaf(:young, 0, 0, [:east]), Leaf(:old, 1, -1, [:southeast])]) is none
}

test "a stem stiffens by one for each notch, and refuses to bend beyond its reach" {
  var branch = three_leaves()
  for stiffness in [2, 3, 4] {
    branch.pull(0, :west)
    expect branch.stiffness(0) == stiffness
  }

  expect branch.pull(0, :west) fails Snag.overbent(0)
  expect columns(branch) == [-3, 2, 4]
}

test "a leaf stops at the next one" {
  var branch = three_leaves()
  branch.pull(0, :east)
  expect branch.pull(0, :east) fails Snag.blocked(1)
}

test "a leaf can't take the place that another has to spring back to" {
  var branch = three_leaves()
  branch.pull(1, :east)
  branch.pull(0, :east)
  expect branch.pull(0, :east) fails Snag.blocked(1)
}

test "only edges that touch can be stitched, and only once" {
  var branch = three_leaves()
  expect not branch.can_stitch(seam_between(0, 1))
  branch.pull(0, :east)
  branch.stitch(seam_between(0, 1))
  expect not branch.can_stitch(seam_between(1, 0))
}

test "stitched leaves add up their stiffness, and move as far as the shortest reach" {
  var branch = three_leaves()
  branch.pull(1, :east)
  branch.stitch(seam_between(1, 2))
  expect [0, 1, 2].map(leaf => branch.stiffness(leaf)) == [1, 7, 7]
  branch.pull(1, :west)
  expect columns(branch) == [0, 2, 3]
  expect branch.pull(1, :west) fails Snag.overbent(2)
}

test "a seam holds its own leaves, and the rest spring back" {
  var branch = three_leaves()
  branch.pull(0, :east)
  branch.pull(2, :east)
  branch.stitch(seam_between(0, 1))
  expect columns(branch) == [1, 2, 4]
  branch.pull(1, :west)
  branch.spring_back()
  expect columns(branch) == [1, 2, 4]
}

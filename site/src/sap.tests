import ./helpers { Patchwork, plain_tree }
import ./varieties { Variety }

// The limbs in places 1, 2 and 3 have heights of 8, 11 and 8.

test "the higher of two like branches gets more" {
  units = flow(plain_tree([1, 2, 3]), 100).units
  expect units[..5] == [100, 29, 40, 29, 0]
}

test "a vigorous twig starves a delicate one at the same height" {
  var tree = Tree()
  tree.graft(1, :harlequin, none)
  tree.graft(3, :ladybird, none)
  expect flow(tree, 20).units[1..4] == [14, 0, 6]
}

test "a bridge costs pull" {
  var tree = Tree()
  tree.graft(1, :satchel, none)
  tree.graft(3, :satchel, :foxcoat)
  expect pull_of(tree, 3) == Pull { vigor: 7, height: 8, quality: 72 }
  expect flow(tree, 152).units[1..4] == [80, 0, 72]
}

test "a poor join lower down leaves less for every fork above it" {
  var tree = plain_tree([1, 4])
  tree.graft(3, :bellringer, :satchel)
  tree.sprout(8)

  // The limbs pull 7 × 8 × 100 and 9 × 8 × 64.
  units = flow(tree, 100).units
  expect (units[4], units[8]) == (54, 45)
}

test "a branch gains vigor from each one that it carries" {
  tree = plain_tree([1, 3, 4, 5, 10, 22])
  expect pull_of(tree, 1)?.vigor == 10
  expect flow(tree, 160).units[1..4] == [100, 0, 60]
}

test "tying a branch down halves its height" {
  var tree = plain_tree([1, 3])
  tree.set_tied(1, true)
  expect flow(tree, 90).units[1..4] == [30, 0, 60]
}

test "half of an odd height is rounded up" {
  var tree = plain_tree([1, 2])
  tree.set_tied(2, true)
  expect flow(tree, 140).units[1..4] == [80, 60, 0]
}

// This works down from one place to the roots, where the real thing works up through them all.
fn slow_sap(tree: Tree, from_roots: Int, place: Place) -> Int {
  if place == trunk { return from_roots }
  if not tree.has(place) { return 0 }
  var whole = 0
  for other in 1..place_count {
    if below(other) == below(place) { whole += slow_strength(tree, other) }
  }

  slow_sap(tree, from_roots, below(place)) * slow_strength(tree, place) / whole
}

fn slow_strength(tree: Tree, place: Place) -> Int {
  branch = tree.branches[place] else return 0
  var vigor: Int = branch.wood.vigor
  for other in 0..place_count {
    if tree.has(other) and frame.carries(place, other) { vigor += 1 }
  }

  height = if branch.is_tied { (heights[place] + 1) / 2 } else { heights[place] }
  stock = tree.wood(below(place)) else panic("a branch has a stock")
  quality = match branch.bridge {
    none => slow_join(stock, branch.wood)
    some(piece) => slow_join(stock, piece) * slow_join(piece, branch.wood) / 100
  }

  vigor * height * quality
}

fn slow_join(a: Variety, b: Variety) -> Int {
  if a == b { 100 } else if a.family == b.family { 90 } else { 80 }
}

// Each is 5, and one more for every 25 that the branch climbs in the drawing.
const heights: List<Int> = [
  5,
  8, 11, 8,
  5, 9, 9, 10, 9, 5,
  3, 7, 6, 9, 8, 9, 9, 7, 9, 6, 7, 3,
  2, 5, 4, 7, 6, 9, 7, 9, 9, 8, 9, 8, 9, 7, 8, 7, 8, 6, 8, 5, 6, 4, 5, 2,
]

test "matches a slow model" (patchwork: Patchwork, from_roots: u16) {
  tree = patchwork.tree()
  units = flow(tree, from_roots).units
  for place in 0..place_count { expect units[place] == slow_sap(tree, from_roots, place) }
}

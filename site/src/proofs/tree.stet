// Why counting a fork's branches limb by limb finds all that it carries.
part of tree

// Counts as `carried_before` does, with `base` itself.
spec fn Tree.limb_before(self, base: Place, end: Int) -> Int {
  require 0 <= end <= place_count

  if base < end and @has(base) { 1 + @carried_before(base, end) } else { 0 }
}

// Only the trunk has a third branch.
proof fn counts_limb_by_limb(tree: Tree, fork: frame.Fork, end: Int) {
  require 0 <= end <= place_count

  spec first = frame.first_above(fork)
  claim tree.carried_before(fork, end)
    == tree.limb_before(first, end)
      + tree.limb_before(first + 1, end)
      + if fork == trunk { tree.limb_before(3, end) } else { 0 }

  if end > 0 {
    counts_limb_by_limb(tree, fork, end - 1)
    counts_one_more(tree, fork, end - 1)
    counts_one_more(tree, first, end - 1)
    counts_one_more(tree, first + 1, end - 1)
    counts_one_more(tree, 3, end - 1)
  }
}

proof fn counts_one_more(tree: Tree, base: Place, place: Place) {
  spec more = Int(carries(base, place) and tree.has(place))
  claim tree.carried_before(base, place + 1) == tree.carried_before(base, place) + more
  claim tree.limb_before(base, place + 1)
    == tree.limb_before(base, place) + more + Int(base == place and tree.has(place))
}

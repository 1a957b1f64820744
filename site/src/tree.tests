import ./helpers { Patchwork, places_of, plain_tree }

test "cutting a branch takes off all that it carries, and nothing else" {
  var tree = plain_tree([1, 2, 4, 5, 6, 10, 22])
  tree.cut(4)
  expect places_of(tree) == [0, 1, 2, 5, 6]
  expect tree.is_fork(1) and tree.is_tip(5) and not tree.is_tip(4)
}

test "a graft replaces the branch that was there" {
  var tree = plain_tree([1, 4, 5])
  tree.graft(1, :satchel, none)
  expect places_of(tree) == [0, 1]
  expect tree.wood(1) == :satchel
}

test "only the pieces that touch decide whether a graft takes" {
  var tree = plain_tree([1, 2])
  expect tree.graft(4, :moonglass, none) fails :incompatible
  tree.graft(4, :moonglass, :satchel)

  // Plain wood lower down doesn't matter once there's a russet between.
  tree.graft(2, :foxcoat, none)
  tree.graft(6, :moonglass, none)

  // A bridge is no help to what's grafted further up.
  expect tree.graft(10, :bellringer, none) fails :incompatible
}

test "a twig needs a branch to sit on, and the trunk stays" {
  var tree = plain_tree([1])
  expect tree.graft(6, :satchel, none) fails :nothing_there
  expect tree.graft(0, :satchel, none) fails :is_trunk
}

test "a tree reads back as it was saved" (patchwork: Patchwork) {
  tree = patchwork.tree()
  expect json.try_decode<Tree>(json.encode(tree)) == tree
}

test "a saved tree with an impossible graft isn't loaded" {
  var tree = plain_tree([1])
  tree.graft(4, :satchel, none)
  saved = json.encode(tree)
  expect json.try_decode<Tree>(saved.replace("satchel", "foxcoat")) is not none
  expect json.try_decode<Tree>(saved.replace("satchel", "moonglass")) is none
}

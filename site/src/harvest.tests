import ./helpers { Patchwork, plain_tree }

test "a branch bears its own variety, and not its stock's or its bridge's" {
  var tree = plain_tree([1])
  tree.graft(4, :moonglass, :satchel)
  picked = summer(tree, 25)
  expect picked.crops == [Crop { place: 4, variety: :moonglass, sap: 25 }]
  expect Variety.all.map(variety => picked.apples(variety))
    == [0, 0, 0, 0, 0, 0, 0, 0, 0, 0, 0, 0, 2]
}

test "two tips can't pool their sap to make one apple" {
  var tree = Tree()
  tree.graft(1, :dormouse, none)
  tree.graft(3, :dormouse, none)
  expect summer(tree, 12).ripe() == []
  expect summer(tree, 14).ripe() == [:dormouse] and summer(tree, 14).apples(:dormouse) == 2
}

test "plain apples aren't among the twelve" {
  picked = summer(plain_tree([1]), 40)
  expect picked.apples(:plain) == 10 and picked.ripe() == []
}

test "a tip starves below half its thirst" {
  expect [4, 5, 9, 10].map(sap => Crop { place: 1, variety: :moonglass, sap }.health())
    == [:starving, :hungry, :hungry, :fruiting]
}

test "the tips never drink more than the roots give" (patchwork: Patchwork, from_roots: u16) {
  expect summer(patchwork.tree(), from_roots).crops.sum(crop => crop.sap) <= from_roots
}

import ./harvest { summer }
import ./helpers { places_of, plain_tree }
import ./joins
import ./varieties { Variety }

test "a well-fed tip grows two shoots of its own wood, and only one step in a year" {
  var tree = Tree()
  tree.graft(1, :satchel, none)
  grown = after(summer(tree, 100))
  expect places_of(grown) == [0, 1, 2, 3, 4, 5]
  expect [2, 3, 4, 5].map(place => grown.wood(place)) == [:plain, :plain, :satchel, :satchel]
}

test "plain wood sprouts on ten units, and a delicate one needs far more" {
  var tree = plain_tree([1])
  expect not will_sprout(summer(tree, 9), 1) and will_sprout(summer(tree, 10), 1)
  tree.graft(1, :dormouse, none)
  expect not will_sprout(summer(tree, 29), 1) and will_sprout(summer(tree, 30), 1)
}

// The most vigorous are held back only by needing the sap for two apples.
test "each wood sprouts on two apples' sap, or once its sap times its vigor comes to 60" {
  least_sap: List<(Variety, Size)> = [
    (:plain, 10), (:bellringer, 10), (:thunderhead, 10), (:harlequin, 10), (:lamplighter, 12),
    (:ladybird, 20), (:satchel, 10), (:foxcoat, 12), (:dormouse, 30), (:inkwell, 20),
    (:rosewater, 20), (:hoarfrost, 20), (:moonglass, 30),
  ]
  expect least_sap.map(row => row.0) == Variety.all

  for (wood, sap) in least_sap {
    var tree = Tree()
    tree.graft(1, wood, Variety.all.first_where(piece => joins.takes(:plain, piece, wood)))
    expect after(summer(tree, sap - 1)).is_tip(1)
    expect after(summer(tree, sap)).is_fork(1)
  }
}

test "a tip that's tied down doesn't sprout" {
  var tree = plain_tree([1])
  tree.set_tied(1, true)
  expect after(summer(tree, 100)).is_tip(1)
}

test "a tip withers after two starving summers in a row, and not after two apart" {
  var tree = Tree()
  tree.graft(1, :moonglass, :satchel)
  starved = after(summer(tree, 4))
  expect starved.has(1)
  expect not after(summer(starved, 4)).has(1)

  rescued = after(summer(starved, 5))
  expect after(summer(rescued, 4)).has(1)
}

test "the trunk outlives any drought" {
  expect after(summer(after(summer(Tree(), 0)), 0)).has(trunk)
}

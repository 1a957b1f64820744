import ./helpers { Patchwork, places_of }
import ./tree { Tree }

// A Dormouse apple takes 7.
test "a variety isn't called barren while one of its tips bears" {
  var tree = Tree()
  tree.graft(1, :dormouse, none)
  tree.graft(2, :dormouse, none)
  expect Autumn { tree, from_roots: 14 }.summer().crops.map(crop => crop.sap) == [5, 8]
  expect of(Autumn { tree, from_roots: 14 }, []).barren == []
  expect of(Autumn { tree, from_roots: 10 }, []).barren == [:dormouse]
}

test "first tastes come first, and plain apples last" {
  var tree = Tree()
  tree.graft(1, :bellringer, none)
  earlier = Autumn { tree, from_roots: 80 }
  tree.sprout(2)
  tree.graft(3, :foxcoat, none)
  pickings = of(Autumn { tree, from_roots: 80 }, [earlier]).pickings
  expect pickings.map(picking => (picking.variety, picking.is_first))
    == [(:foxcoat, true), (:bellringer, false), (:plain, false)]
}

test "the news is what the next winter finds, and each apple is labeled once" (
  patchwork: Patchwork,
  from_roots: u8,
) {
  // A tip only withers in its second summer.
  tree = growth.after(Autumn { tree: patchwork.tree(), from_roots }.summer())
  autumn = Autumn { tree, from_roots }
  (before, after) = (places_of(tree), places_of(growth.after(autumn.summer())))
  told = of(autumn, [])
  expect told.shoots == after.count(place => not before.has(place))
  expect told.withered
    == before.filter(place => not after.has(place)).filter_map(place => tree.wood(place))
  expect told.pickings.sum(picking => picking.apples)
    == autumn.summer().crops.sum(crop => crop.sap / crop.variety.thirst)
}

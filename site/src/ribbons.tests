import ./tree { Tree }

// An autumn in which each of these has a limb to itself, and sap to spare.
fn autumn_of(woods: [Variety]) -> Autumn {
  var tree = Tree()
  for i, wood in woods { tree.graft(i + 1, wood, :plain) }
  Autumn { tree, from_roots: 200 }
}

test "tastes add up over the years, but a single autumn's don't" {
  album = [
    autumn_of([:ladybird, :satchel, :foxcoat]),
    autumn_of([:dormouse, :satchel]),
    autumn_of([]),
  ]
  wishes = [Variety.ladybird, :dormouse, :moonglass]
  expect Ribbon.all.map(ribbon => ribbon.progress(album, wishes)) == [2, 4, 3]
  expect Ribbon.wishes.year_won(album, wishes) is none
  expect Ribbon.wishes.year_won(album, [:ladybird, :dormouse, :foxcoat]) == 2
  expect Ribbon.all.map(ribbon => ribbon.progress([], wishes)) == [0, 0, 0]
}

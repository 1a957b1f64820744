import ./requests
import ./tree { Tree }

// An autumn in which each of these has a limb to itself, and sap to spare.
fn autumn_of(woods: [Variety]) -> Autumn {
  var tree = Tree()
  for i, wood in woods { tree.graft(i + 1, wood, :plain) }
  Autumn { tree, from_roots: 200 }
}

fn rounds_filling(counts: [requests.Filled]) -> List<Round> {
  counts.map(filled => Round { requests: [], filled })
}

test "tastes add up over the years, but a single autumn's don't" {
  album = [
    autumn_of([:ladybird, :satchel, :foxcoat]),
    autumn_of([:dormouse, :satchel]),
    autumn_of([]),
  ]
  rounds = rounds_filling([0, 2, 1])
  wishes = [Variety.ladybird, :dormouse, :moonglass]
  expect Ribbon.all.map(ribbon => ribbon.progress(album, rounds, wishes)) == [2, 4, 3, 3]
  expect Ribbon.wishes.year_won(album, rounds, wishes) is none
  expect Ribbon.wishes.year_won(album, rounds, [:ladybird, :dormouse, :foxcoat]) == 2
  expect Ribbon.all.map(ribbon => ribbon.progress([], [], wishes)) == [0, 0, 0, 0]
}

test "the fourth ribbon is won in the year of the sixth request that's filled" {
  album = List.filled(6, autumn_of([]))
  expect Ribbon.requests.year_won(album, rounds_filling([0, 2, 2, 1, 0, 0]), []) is none
  expect Ribbon.requests.year_won(album, rounds_filling([0, 2, 2, 1, 1, 2]), []) == 5
}

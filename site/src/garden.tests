import ./joins

test "each of the twelve arrives once, by the fifth winter" (garden: Garden) {
  arrivals = garden.arrivals()
  expect arrivals.size == 5
  expect arrivals.flat_map(twigs => twigs).sorted_by(twig => Int(twig)) == varieties.twelve
}

test "the first winter's twigs all take on the plain tree" (garden: Garden) {
  gifts = garden.gifts(1, garden.first_tree())
  expect gifts.size == 3 and gifts.all(twig => joins.takes(:plain, none, twig))
}

test "a twig is brought again until it's on the tree" (garden: Garden) {
  var tree = garden.first_tree()
  [first, second, third] = garden.gifts(1, tree) else panic("three twigs come first")
  tree.graft(4, first, none)
  tree.graft(5, third, none)
  expect garden.gifts(1, tree) == [second]
  expect garden.gifts(2, tree) == [second] + garden.arrivals()[1]
}

test "the wishes are three different delicate apples" (garden: Garden) {
  wishes = garden.wishes()
  expect Set.of(wishes).size == 3 and wishes.all(wish => wish.is_delicate())
}

test "the first tree has ten plain tips" (garden: Garden) {
  tree = garden.first_tree()
  expect frame.places.count(place => tree.is_tip(place)) == 10
  expect not varieties.twelve.any(variety => tree.grows(variety))
}

test "the roots give twelve more each year, and eight more or less by the weather" (
  garden: Garden,
  year: Year,
) {
  extra = match garden.weather(year) {
    :dry => -8
    :mild => 0
    :wet => 8
  }

  expect garden.root_sap(year) == 80 + 12 * (year - 1) + extra
}

test "the first summer is mild, and the later ones are dry, mild and wet about equally" {
  gardens = List.filled_by(100, seed => Garden { seed: u32(seed) })
  expect gardens.all(garden => garden.weather(1) == :mild)
  later = gardens.flat_map(garden => List.filled_by(11, i => garden.weather(i + 2)))
  for weather in Weather.all { expect 320 <= later.count(it => it == weather) <= 415 }
}

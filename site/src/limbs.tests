import ./frame { place_count }
import ./helpers { plain_tree }

test "a grafted limb shows its stock, its bridge and its own wood, in that order" {
  var tree = plain_tree([1, 4])
  tree.graft(5, :moonglass, :satchel)
  tree.graft(2, :foxcoat, none)
  expect limbs_of(tree).map(limb => (limb.place, limb.pieces.map(piece => piece.wood))) == [
    (0, [:plain]),
    (1, [:plain]),
    (2, [:plain, :foxcoat]),
    (4, [:plain]),
    (5, [:plain, :satchel, :moonglass]),
  ]
}

test "every limb starts where the one below it ends" {
  for place in 1..place_count { expect curve_of(place).start == curve_of(below(place)).end }
}

test "at each fork, the branch with the greater height is drawn higher" {
  for a in 1..place_count {
    for b in 1..place_count {
      if below(a) == below(b) and frame.height(a) > frame.height(b) {
        expect curve_of(a).end.y < curve_of(b).end.y
      }
    }

    expect curve_of(a, is_tied: true).end.y > curve_of(a).end.y
  }
}

// A tip's marker is 48 wide and 28 high.
test "no two markers overlap, whether or not their tips are tied down" (
  is_a_tied: Bool,
  is_b_tied: Bool,
) {
  for a in 1..place_count {
    for b in 1..a {
      gap = curve_of(a, is_tied: is_a_tied).end.minus(curve_of(b, is_tied: is_b_tied).end)
      expect frame.carries(b, a) or gap.x.abs() >= 48.0 or gap.y.abs() >= 28.0
    }
  }
}

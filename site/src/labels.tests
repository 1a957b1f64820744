import ./areas { crowding, square }
import ./frame
import ./harvest
import ./helpers { careless_game, fullest_tree }

test "no sign covers a number, another sign or a tag" {
  (tree, is_small) = (each(careless_game(2, 11).tree(), fullest_tree()), each(false, true))
  summer = harvest.summer(tree, 200)
  branches = limbs.limbs_of(tree)
  numbers = branches.map(limb => square(limb.curve.end, 34.0))
  for fork in 0..frame.fork_count {
    named = branches.filter(limb => frame.below(limb.place) == fork)
    Labels { signs, tags } = lay_out(branches, summer, named, true, is_small)
    for i, sign in signs {
      others = numbers + signs[..i].map(earlier => earlier.area) + tags.map(tag => tag.area)
      expect crowding(sign.area, others) == 0
    }
  }
}

test "a fork's sign and those of the branches that it can't keep cover no number, nor each other" {
  (tree, scale) = (each(careless_game(2, 11).tree(), fullest_tree()), each(1.0, phone_tags.scale))
  for fork in 1..frame.fork_count {
    if not tree.is_fork(fork) { continue }
    var planned = copy tree
    planned.graft(fork, tree.stock(fork) else never, none)
    branches = limbs.limbs_of(planned)
    numbers = branches.map(limb => square(limb.curve.end, 34.0))
    named = branches.filter(limb => limb.place == fork)
      + limbs.limbs_of(tree).filter(limb => frame.below(limb.place) == fork)
    signs = signs_for(named, clearance.of_markers(branches, harvest.summer(planned, 200)), scale)
    for i, sign in signs {
      expect crowding(sign.area, numbers + signs[..i].map(earlier => earlier.area)) == 0
    }
  }
}

import ./helpers { Patchwork, places_of, plain_tree }

test "only a tip can be tied, and only once" {
  tree = plain_tree([1, 4])
  expect Job.tie(1).done_to(tree) is none and Job.untie(4).done_to(tree) is none
  tied = Job.tie(4).done_to(tree) else panic("a tip can be tied")
  expect Job.tie(4).done_to(tied) is none and Job.untie(4).done_to(tied) == tree
}

test "a twig goes on a bud, but not on the end of a tip" {
  tree = plain_tree([1, 4])
  expect Job.graft(5, :satchel, none).done_to(tree)?.wood(5) == :satchel
  expect Job.graft(10, :satchel, none).done_to(tree) is none
}

test "neither the trunk nor a bud can be pruned" {
  tree = plain_tree([1, 4])
  expect Job.prune(0).done_to(tree) is none and Job.prune(5).done_to(tree) is none
  expect Job.prune(4).done_to(tree) == plain_tree([1])
}

test "a grafted tip keeps its wood and its bridge when it's tied and untied" {
  grafted = Job.graft(4, :moonglass, :satchel).done_to(plain_tree([1, 4])) else panic("it takes")
  expect grafted.branches[4] == Branch { wood: :moonglass, bridge: :satchel }
  tied = Job.tie(4).done_to(grafted) else panic("a tip can be tied")
  expect tied.branches[4] == Branch { wood: :moonglass, bridge: :satchel, is_tied: true }
  expect Job.untie(4).done_to(tied) == grafted
}

test "only a fork can be spliced, and never the trunk" {
  tree = plain_tree([1, 4])
  expect places_of(Job.splice(1, :satchel, none).done_to(tree) else panic("it takes")) == [0, 1, 4]
  for place in [0, 4, 5, 10] {
    expect Job.splice(place, :satchel, none).done_to(tree) is none
  }
}

test "a splice keeps each branch with its wood, its bridge, its tie and its lean summer" {
  var tree = plain_tree([1, 4, 5, 10])
  tree.graft(5, :moonglass, :satchel)
  tree.set_starved(5, true)
  tree.set_tied(10, true)
  after = Job.splice(1, :foxcoat, none).done_to(tree) else panic("it takes")
  expect after.branches[1] == Branch { wood: :foxcoat }
  expect after.branches[5] == Branch { wood: :moonglass, bridge: :satchel, has_starved: true }
  expect after.branches[10] == Branch { wood: :plain, is_tied: true }
  expect after.branches[2..] == tree.branches[2..]
}

test "a splice has to knit with the pieces that touch it from above, and with no others" {
  var tree = plain_tree([1, 4])
  tree.graft(5, :moonglass, :satchel)
  tree.graft(10, :ladybird, none)

  // A glass would knit with the Moonglass and its bridge, but not with the plain wood beside them.
  expect Job.splice(1, :hoarfrost, :satchel).done_to(tree) is none

  // A russet wouldn't knit with the Ladybird, nor a codlin with the Moonglass, but neither touches.
  expect Job.splice(1, :foxcoat, none).done_to(tree) is not none
  expect Job.splice(1, :thunderhead, none).done_to(tree) is not none
  expect Job.splice(4, :foxcoat, none).done_to(tree) is none

  // A pearmain would knit with the Moonglass, but it's the bridge that touches.
  tree.cut(4)
  expect Job.splice(1, :inkwell, :ladybird).done_to(tree) is none
  expect Job.splice(1, :hoarfrost, :satchel).done_to(tree) is not none
  expect Job.splice(1, :hoarfrost, none).done_to(tree) is none
}

test "a splice may change just the fork's bridge, but has to change something" {
  bridged = Job.splice(1, :satchel, :foxcoat).done_to(plain_tree([1, 4])) else panic("it takes")
  expect Job.splice(1, :satchel, :foxcoat).done_to(bridged) is none
  expect Job.splice(1, :satchel, none).done_to(bridged)?.branches[1] == Branch { wood: :satchel }
}

test "either kind of graft is one Graft" {
  for (keeps_branches, job) in [
    (false, Job.graft(1, :moonglass, :satchel)),
    (true, Job.splice(1, :moonglass, :satchel)),
  ] {
    graft = Graft { place: 1, twig: :moonglass, bridge: :satchel, keeps_branches }
    expect job.as_graft() == graft and graft.job() == job
  }
}

// A slow model: the fork is grafted over, and then each branch is grafted back where it was.
fn regrafted(tree: Tree, fork: Place, twig: Variety, bridge: Variety?) -> Tree? {
  var rebuilt = tree
  rebuilt.graft(fork, twig, bridge) catch _ { return none }
  for place in 0..frame.place_count {
    if frame.carries(fork, place) and tree.branches[place] is some(branch) {
      rebuilt.graft(place, branch.wood, branch.bridge) catch _ { return none }
      rebuilt.set_tied(place, branch.is_tied)
      rebuilt.set_starved(place, branch.has_starved)
    }
  }

  if tree.is_fork(fork) and rebuilt != tree { rebuilt } else { none }
}

test "a splice is a graft with all the branches put back" (
  patchwork: Patchwork,
  twig: Variety,
  bridge: Variety?,
) {
  tree = patchwork.tree()
  for place in 0..frame.place_count {
    expect Job.splice(place, twig, bridge).done_to(tree) == regrafted(tree, place, twig, bridge)
  }
}

import ./helpers { plain_tree }

test "only a tip can be tied, and only once" {
  tree = plain_tree([1, 4])
  expect Job.tie(1).done_to(tree) is none and Job.untie(4).done_to(tree) is none
  tied = Job.tie(4).done_to(tree) else panic("a tip can be tied")
  expect Job.tie(4).done_to(tied) is none and Job.untie(4).done_to(tied) == tree
}

test "a twig goes on a bud, but not on the end of a tip" {
  tree = plain_tree([1, 4])
  expect Job.graft(5, :satchel, none).done_to(tree)?.wood(5) == :satchel
  expect Job.graft(10, :satchel, none).done_to(tree) is none
}

test "neither the trunk nor a bud can be pruned" {
  tree = plain_tree([1, 4])
  expect Job.prune(0).done_to(tree) is none and Job.prune(5).done_to(tree) is none
  expect Job.prune(4).done_to(tree) == plain_tree([1])
}

test "a grafted tip keeps its wood and its bridge when it's tied and untied" {
  grafted = Job.graft(4, :moonglass, :satchel).done_to(plain_tree([1, 4])) else panic("it takes")
  expect grafted.branches[4] == Branch { wood: :moonglass, bridge: :satchel }
  tied = Job.tie(4).done_to(grafted) else panic("a tip can be tied")
  expect tied.branches[4] == Branch { wood: :moonglass, bridge: :satchel, is_tied: true }
  expect Job.untie(4).done_to(tied) == grafted
}

// The things that the gardener can do to the tree in winter.
import ./frame { Place, below, trunk }
import ./tree { Tree }
import ./varieties { Variety }

pub type Job =
  | graft(place: Place, twig: Variety, bridge: Variety?)
  | prune(Place)
  | tie(Place)
  | untie(Place)

pub fn Job.place(self) -> Place {
  match self {
    :graft(place, _, _) | :prune(place) | :tie(place) | :untie(place) => place
  }
}

// A bud is an empty place at a fork, beside a branch that's still there.
pub fn is_bud(tree: Tree, place: Place) -> Bool {
  not tree.has(place) and tree.is_fork(below(place))
}

// A twig can replace any branch but the trunk, or be set on a bud.
pub fn is_site(tree: Tree, place: Place) -> Bool {
  place != trunk and (tree.has(place) or is_bud(tree, place))
}

// The tree as a job would leave it, or none if the job can't be done to this tree.
pub fn Job.done_to(self, tree: Tree) -> Tree? {
  // A job never touches a branch but the one that it names, and those that grow from it.
  claim if result is some(after) {
    every other in 0..frame.place_count {
      other == @place() or frame.carries(@place(), other) or after.wood(other) == tree.wood(other)
    }
  }

  place = @place()
  if not is_site(tree, place) { return none }
  var changed = tree
  match self {
    :graft(_, twig, bridge) => changed.graft(place, twig, bridge) catch _ { return none }
    :prune(_) => changed.cut(place)
    :tie(_) => if tree.is_tip(place) { changed.set_tied(place, true) }
    :untie(_) => changed.set_tied(place, false)
  }

  // A job that would change nothing isn't worth a day.
  if changed == tree { none } else { changed }
}

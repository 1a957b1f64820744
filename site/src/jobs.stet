// The things that the gardener can do to the tree in winter.
import ./frame { Place, below, trunk }
import ./joins
import ./tree { Branch, Tree }
import ./varieties { Variety }

// A splice is a graft at a fork that keeps what grows on it. Saved games hold these cases as they
// stand. The game and the page take either kind of graft as a `Graft`.
pub type Job =
  | graft(place: Place, twig: Variety, bridge: Variety?)
  | splice(place: Place, twig: Variety, bridge: Variety?)
  | prune(Place)
  | tie(Place)
  | untie(Place)

pub fn Job.place(self) -> Place {
  match self {
    :graft(place, _, _) | :splice(place, _, _) | :prune(place) | :tie(place) | :untie(place) =>
      place
  }
}

// A graft of either kind.
pub data Graft { place: Place, twig: Variety, bridge: Variety?, keeps_branches: Bool }

pub fn Graft.job(self) -> Job {
  if @keeps_branches { :splice(@place, @twig, @bridge) } else { :graft(@place, @twig, @bridge) }
}

pub fn Job.as_graft(self) -> Graft? {
  claim (result is none) == (self is :prune(_) | :tie(_) | :untie(_))
  claim if result is some(graft) { graft.job() == self }

  match self {
    :graft(place, twig, bridge) => Graft { place, twig, bridge, keeps_branches: false }
    :splice(place, twig, bridge) => Graft { place, twig, bridge, keeps_branches: true }
    :prune(_) | :tie(_) | :untie(_) => none
  }
}

// The twig that a job uses up, if it's a graft.
pub fn Job.twig(self) -> Variety? { @as_graft()?.twig }

// A bud is an empty place at a fork, beside a branch that's still there.
pub fn is_bud(tree: Tree, place: Place) -> Bool {
  not tree.has(place) and tree.is_fork(below(place))
}

// A twig can replace any branch but the trunk, or be set on a bud.
pub fn is_site(tree: Tree, place: Place) -> Bool {
  place != trunk and (tree.has(place) or is_bud(tree, place))
}

// A graft needs a branch or a bud, and pieces that knit, and has to differ from what's there.
// A splice needs a fork, and each branch that grows from that has to take on the twig.
pub spec fn Job.is_allowed_on(self, tree: Tree) -> Bool {
  if @place() == trunk { return false }
  match self {
    :graft(place, twig, bridge) => {
      stock = tree.wood(below(place)) else return false
      is_there_already = tree.is_tip(place)
        and tree.branches[place] == Branch { wood: twig, bridge }
      tree.is_fork(below(place)) and joins.takes(stock, bridge, twig) and not is_there_already
    }
    :splice(place, twig, bridge) => {
      stock = tree.wood(below(place)) else return false
      knits_above = every above in 1..frame.place_count {
        if below(above) == place and tree.branches[above] is some(branch) {
          joins.takes(twig, branch.bridge, branch.wood)
        }
      }

      is_there_already = tree.branches[place] == Branch { wood: twig, bridge }
      tree.is_fork(place)
        and joins.takes(stock, bridge, twig)
        and knits_above
        and not is_there_already
    }
    :prune(place) => tree.has(place)
    :tie(place) => tree.is_tip(place) and tree.branches[place]?.is_tied == false
    :untie(place) => tree.branches[place]?.is_tied == true
  }
}

// What a job leaves in each place. A tie changes nothing but the tie, even on its own branch.
pub spec fn Job.leaves(self, tree: Tree, place: Place) -> Branch? {
  was = tree.branches[place]
  is_named = place == @place()
  match self {
    :graft(_, twig, bridge) | :splice(_, twig, bridge) if is_named => Branch { wood: twig, bridge }
    :graft(base, _, _) | :prune(base) if is_named or frame.carries(base, place) => none
    :tie(_) if is_named => was.map(branch => Branch { ..branch, is_tied: true })
    :untie(_) if is_named => was.map(branch => Branch { ..branch, is_tied: false })
    else => was
  }
}

// The tree as a job would leave it, or none if the job can't be done to this tree.
pub fn Job.done_to(self, tree: Tree) -> Tree? {
  claim (result is not none) == @is_allowed_on(tree)
  claim if result is some(after) {
    every place in 0..frame.place_count { after.branches[place] == @leaves(tree, place) }
  }

  // No job puts wood on the tree but the twig that it names.
  claim if result is some(after) {
    every place in 0..frame.place_count {
      not after.has(place)
        or after.wood(place) == tree.wood(place)
        or place == @place() and after.wood(place) == @twig()
    }
  }

  // A job never touches a branch but the one that it names, and those that grow from it.
  claim if result is some(after) {
    every other in 0..frame.place_count {
      other == @place() or frame.carries(@place(), other) or after.wood(other) == tree.wood(other)
    }
  }

  // What a splice keeps is just as it was, with its wood, its bridge, its tie and its lean summer.
  claim if self is :splice(fork, _, _) and result is some(after) {
    every other in 0..frame.place_count {
      other == fork or after.branches[other] == tree.branches[other]
    }
  }

  place = @place()
  if not is_site(tree, place) { return none }
  var changed = tree
  match self {
    :graft(_, twig, bridge) => changed.graft(place, twig, bridge) catch _ { return none }
    :splice(_, twig, bridge) => if tree.is_fork(place) {
      changed.splice(place, twig, bridge) catch _ { return none }
    }
    :prune(_) => changed.cut(place)
    :tie(_) => if tree.is_tip(place) { changed.set_tied(place, true) }
    :untie(_) => changed.set_tied(place, false)
  }

  // A job that would change nothing isn't worth a day.
  if changed == tree { none } else { changed }
}

// If a graft at a fork can't keep its branches, it's for one of the two reasons that the page
// gives.
pub proof fn why_not_spliced(tree: Tree, fork: Place, twig: Variety, bridge: Variety?) {
  require tree.is_fork(fork) and Job.graft(fork, twig, bridge).is_allowed_on(tree)
  claim Job.splice(fork, twig, bridge).is_allowed_on(tree)
    == (tree.misfits(fork, twig).is_empty()
      and tree.branches[fork] != Branch { wood: twig, bridge })
}

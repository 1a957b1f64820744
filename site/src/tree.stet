// The tree's wood, and the only ways in which it can change.
import json { Json }
import ./frame { Place, below, carries, fork_count, place_count, trunk }
import ./joins { are_compatible }
import ./varieties { Variety }

pub data Branch {
  wood: Variety,
  bridge: Variety? = none,
  is_tied: Bool = false,
  has_starved: Bool = false,  // It starved last summer, so another like that will kill it.
}

// The piece that touches the wood below.
pub fn Branch.foot(self) -> Variety { @bridge else @wood }

// Says that the pieces which touch at the foot of a branch are compatible.
fn is_knit(stock: Branch?, branch: Branch) -> Bool {
  stock is some(under) and match branch.bridge {
    none => are_compatible(under.wood, branch.wood)
    some(piece) => are_compatible(under.wood, piece) and are_compatible(piece, branch.wood)
  }
}

pub type Tree { pub readonly branches: List<Branch?> } where branches.size == place_count
  claim @branches[trunk] is some(stem) and stem.wood == :plain
  // Every branch grows from another, and no two pieces touch unless they're compatible.
  claim every place in 1..place_count {
    if @branches[place] is some(branch) { is_knit(@branches[below(place)], branch) }
  }

pub Tree is Json

pub type Refusal = is_trunk | nothing_there | incompatible

// A trunk with nothing on it.
pub fn Tree.new() -> Tree {
  var branches = List<Branch?>.filled(place_count, none)
  branches[trunk] = Branch { wood: :plain }
  Tree { branches }
}

pub fn Tree.has(self, place: Place) -> Bool { @branches[place] is not none }

pub fn Tree.wood(self, place: Place) -> Variety? { @branches[place]?.wood }

// The wood that a branch in this place grows on, or would grow on.
pub fn Tree.stock(self, place: Place) -> Variety? {
  if place == trunk { none } else { @wood(below(place)) }
}

pub fn Tree.is_fork(self, place: Place) -> Bool {
  claim result == any above in 1..place_count { below(above) == place and @has(above) }

  if place >= fork_count { return false }
  @branches[frame.first_above(place)..frame.end_above(place)].any(branch => branch is not none)
}

// A tip is a branch that nothing grows from. The tips are what bear fruit.
pub fn Tree.is_tip(self, place: Place) -> Bool { @has(place) and not @is_fork(place) }

// How many branches grow from this one, directly or by way of others.
pub fn Tree.count_carried(self, place: Place) -> Size {
  claim result == @carried_before(place, place_count)

  // What a branch carries is one run of places at each depth.
  var count: Size = 0, first = place, last = place
  while last < fork_count {
    invariant first <= last and count == @carried_before(place, last + 1)
    invariant frame.is_run(place, first, last)

    spec counted = last + 1
    (first, last) = (frame.first_above(first), frame.end_above(last) - 1)
    proof counts_a_run(self, place, counted, first, last + 1)
    count += @branches[first..=last].count(branch => branch is not none)
  }

  count
}

// How many of the branches in the places before `end` are carried by `base`.
spec fn Tree.carried_before(self, base: Place, end: Int) -> Int {
  require 0 <= end <= place_count

  range_list(0, end).count(place => carries(base, place) and @has(place))
}

proof fn counts_a_run(tree: Tree, base: Place, counted: Int, first: Int, end: Int) {
  require 0 <= counted <= first <= end <= place_count
  require every place in counted..end { carries(base, place) == (place >= first) }
  claim tree.carried_before(base, end)
    == tree.carried_before(base, counted)
      + tree.branches[first..end].count(branch => branch is not none)

  if end > counted {
    counts_a_run(tree, base, counted, min(first, end - 1), end - 1)
  }
}

pub fn Tree.grows(self, variety: Variety) -> Bool {
  claim result == any place in 0..place_count { @wood(place) == variety }

  @branches.any(branch => branch?.wood == variety)
}

// Takes off a branch and all that it carries.
pub fn Tree.cut(edit self, place: Place) {
  require place != trunk
  claim every other in 0..place_count {
    @branches[other]
      == if other == place or carries(place, other) { none } else { old @branches[other] }
  }

  for other in 0..place_count {
    if other == place or carries(place, other) { @branches[other] = none }
  }
}

// Sets a twig in a place, after cutting off whatever was there.
pub fn Tree.graft(edit self, place: Place, twig: Variety, bridge: Variety?) {
  claim succeeds == ((old self).stock(place) is some(under) and joins.takes(under, bridge, twig))
  claim if fails {
    identical(self, old self)
  } else {
    @branches[place] == Branch { wood: twig, bridge }
  }

  claim every other in 0..place_count {
    other == place or carries(place, other) or @branches[other] == old @branches[other]
  }

  claim if succeeds {
    every other in 0..place_count { not (carries(place, other) and @has(other)) }
  }

  if place == trunk { fail Refusal.is_trunk }
  stock = @stock(place) else fail Refusal.nothing_there
  if not joins.takes(stock, bridge, twig) { fail Refusal.incompatible }
  @cut(place)
  @branches[place] = Branch { wood: twig, bridge }
}

// The branches that grow straight from a place, and wouldn't knit with this twig if it stood there.
pub fn Tree.misfits(self, place: Place, twig: Variety) -> List<Place> {
  claim every above: Place {
    result.has(above)
      == (above != trunk
        and below(above) == place
        and @branches[above] is some(branch)
        and not joins.takes(twig, branch.bridge, branch.wood))
  }

  var found = List<Place>()
  for above in 1..place_count {
    if below(above) == place and @branches[above] is some(branch) {
      if not are_compatible(twig, branch.foot()) { found.push(above) }
    }
  }

  found
}

// Sets a twig in a place, under whatever grows there. So it has to knit at both of its ends.
pub fn Tree.splice(edit self, place: Place, twig: Variety, bridge: Variety?) {
  claim succeeds
    == ((old self).stock(place) is some(under)
      and joins.takes(under, bridge, twig)
      and (old self).misfits(place, twig).is_empty())
  claim if fails {
    identical(self, old self)
  } else {
    @branches[place] == Branch { wood: twig, bridge }
  }

  claim every other in 0..place_count { other == place or @branches[other] == old @branches[other] }

  if place == trunk { fail Refusal.is_trunk }
  stock = @stock(place) else fail Refusal.nothing_there
  if not joins.takes(stock, bridge, twig) { fail Refusal.incompatible }
  if not @misfits(place, twig).is_empty() { fail Refusal.incompatible }
  @branches[place] = Branch { wood: twig, bridge }
}

// Grows a new shoot, which is the same wood as the branch that it comes from.
pub fn Tree.sprout(edit self, place: Place) {
  require not @has(place) and @has(below(place))
  claim @wood(place) == old @wood(below(place))
  claim @branches[place] is some(shoot) and shoot == Branch { wood: shoot.wood }
  claim every other in 0..place_count { other == place or @branches[other] == old @branches[other] }

  @branches[place] = Branch { wood: @wood(below(place)) else never }
}

pub fn Tree.set_tied(edit self, place: Place, is_tied: Bool) {
  claim every other in 0..place_count { @wood(other) == old @wood(other) }
  claim @branches[place] == (old @branches[place]).map(branch => Branch { ..branch, is_tied })
  claim every other in 0..place_count { other == place or @branches[other] == old @branches[other] }

  if edit @branches[place] is some(branch) { branch.is_tied = is_tied }
}

pub fn Tree.set_starved(edit self, place: Place, has_starved: Bool) {
  claim every other in 0..place_count { @wood(other) == old @wood(other) }
  claim @branches[place] == (old @branches[place]).map(branch => Branch { ..branch, has_starved })
  claim every other in 0..place_count { other == place or @branches[other] == old @branches[other] }

  if edit @branches[place] is some(branch) { branch.has_starved = has_starved }
}

// How the sap from the roots is divided at each fork.
import ./frame {
  Fork, Height, Place, below, end_above, first_above, fork_count, place_count, trunk,
}
import ./joins { Percent }
import ./tree { Tree }

// The three things that decide a branch's share at its fork.
pub data Pull { vigor: Size, height: Height, quality: Percent }

pub fn Pull.strength(self) -> Size { @vigor * @height * @quality }

// A branch has the vigor of its wood, and one more for each branch that it carries.
pub fn pull_of(tree: Tree, place: Place) -> Pull? {
  // No living branch is ever shut out of its fork.
  claim (result is some(pull) and pull.strength() > 0) == (place != trunk and tree.has(place))
  claim if result is some(pull) and tree.branches[place] is some(branch) {
    pull.vigor == branch.wood.vigor + tree.count_carried(place)
      and pull.height
        == (if branch.is_tied { (frame.height(place) + 1) / 2 } else { frame.height(place) })
      and tree.wood(below(place)) is some(stock)
      and pull.quality == joins.quality(stock, branch.bridge, branch.wood)
  }

  branch = try tree.branches[place]
  stock = try tree.stock(place)
  height = frame.height(place)
  Pull {
    vigor: branch.wood.vigor + tree.count_carried(place),
    height: if branch.is_tied { height.ceil_div(2) } else { height },
    quality: joins.quality(stock, branch.bridge, branch.wood),
  }
}

// Shares out whole units in proportion to the strengths. What can't be shared evenly stays behind.
pub fn divide(arriving: Size, strengths: [Size]) -> List<Size> {
  spec whole = strengths.sum()
  claim result.size == strengths.size
  claim result.sum() <= arriving
  claim every i, share in result {
    share == if whole == 0 { 0 } else { arriving * strengths[i] / whole }
  }

  // Rounding never costs a branch a whole unit, so refusing to share would not do.
  claim if whole > 0 { result.sum() > arriving - strengths.size }

  total = strengths.sum()
  var shares = List<Size>()
  for at, strength in strengths {
    invariant total > 0 or shares.sum() == 0
    invariant total == 0
      or 0 <= arriving * strengths[..at].sum() - shares.sum() * total <= at * (total - 1)

    shares.push(if total == 0 { 0 } else { arriving * strength / total })
  }

  shares
}

fn strengths_above(tree: Tree, fork: Fork) -> List<Size> {
  claim result.size == end_above(fork) - first_above(fork)
  claim every i, strength in result { strength == strength_at(tree, first_above(fork) + i) }
  claim result.sum() == whole_at(tree, fork)
  claim every i, strength in result { (strength > 0) == tree.has(first_above(fork) + i) }

  // That's the most vigor, height and join there can be, so a year's sap can't overflow.
  claim every strength in result { strength <= (9 + place_count) * 12 * 100 }

  first = first_above(fork)
  List.filled_by(end_above(fork) - first, i => pull_of(tree, first + i)?.strength() else 0)
}

// The units of sap that run through each place in one summer.
pub type Flow { pub readonly units: List<Size> } where units.size == place_count
  // The units that leave a fork never exceed those that arrive.
  claim every fork in 0..fork_count {
    @units[first_above(fork)..end_above(fork)].sum() <= @units[fork]
  }

// The units that go on from a place to the branches above it.
pub fn Flow.leaving(self, place: Place) -> Size {
  spec third = if place == trunk { @units[3] } else { 0 }
  claim result <= @units[place]
  claim if place < fork_count {
    result == @units[first_above(place)] + @units[first_above(place) + 1] + third
  }

  if place >= fork_count { 0 } else { @units[first_above(place)..end_above(place)].sum() }
}

spec fn strength_at(tree: Tree, place: Place) -> Int {
  pull = pull_of(tree, place) else return 0
  pull.vigor * pull.height * pull.quality
}

// The strength of all the branches at a fork, of which only the trunk's has three.
spec fn whole_at(tree: Tree, fork: Fork) -> Int {
  first = first_above(fork)
  third = if fork == trunk { strength_at(tree, 3) } else { 0 }
  strength_at(tree, first) + strength_at(tree, first + 1) + third
}

// Says that a branch gets its part of what reaches its fork, rounded down.
spec fn has_its_share(tree: Tree, units: [Size], place: Place) -> Bool {
  fork = below(place)
  whole = whole_at(tree, fork)
  place < units.size
    and units[place] == if whole == 0 { 0 } else { units[fork] * strength_at(tree, place) / whole }
}

pub fn flow(tree: Tree, from_roots: Size) -> Flow {
  claim every place in 1..place_count { has_its_share(tree, result.units, place) }
  claim result.units[trunk] == from_roots
  claim every place in 0..place_count { tree.has(place) or result.units[place] == 0 }

  // The numbering of places means that each fork's shares come next in the list.
  var units: List<Size> = [from_roots]
  for fork in 0..fork_count {
    invariant units.size == (if fork == 0 { 1 } else { 2 * fork + 2 })
      and units[trunk] == from_roots
    invariant every place in 1..units.size { has_its_share(tree, units, place) }
    invariant every place in 0..units.size { tree.has(place) or units[place] == 0 }
    invariant every share in units { share <= from_roots }
    invariant every done in 0..fork {
      units[first_above(done)..end_above(done)].sum() <= units[done]
    }

    units.append(divide(units[fork], strengths_above(tree, fork)))
  }

  Flow { units }
}

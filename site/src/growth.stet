// What a summer does to the wood: well-fed branches sprout, and starved ones wither.
import ./frame { Place, below, place_count, trunk }
import ./harvest { Summer }
import ./tree { Branch, Tree }

// A branch sprouts when its sap times its wood's vigor comes to this.
const sprouting_point = 60

// A tip withers if it starves for two summers running.
pub fn will_wither(summer: Summer, place: Place) -> Bool {
  claim result == (summer.tree.has(place) and grown(summer, place) is none)

  place != trunk and is_starving(summer, place) and summer.tree.branches[place]?.has_starved == true
}

fn is_starving(summer: Summer, place: Place) -> Bool {
  summer.crop_at(place)?.health() == :starving
}

// Whether the branch in this place will fill the empty places above it with shoots. It needs sap
// enough for two apples, and one that's tied down never does.
pub fn will_sprout(summer: Summer, place: Place) -> Bool {
  claim result == any above in 1..place_count {
    below(above) == place and not summer.tree.has(above) and grown(summer, above) is not none
  }

  if place >= frame.fork_count { return false }
  branch = summer.tree.branches[place] else return false
  sap = summer.flow.units[place]
  has_room = summer.tree.branches[frame.first_above(place)..frame.end_above(place)].has(none)
  is_fed = sap >= 2 * branch.wood.thirst and sap * branch.wood.vigor >= sprouting_point
  has_room and is_fed and not branch.is_tied
}

// What the next winter finds in a place.
pub spec fn grown(summer: Summer, place: Place) -> Branch? {
  if summer.tree.branches[place] is some(branch) {
    starves = summer.tree.is_tip(place) and 2 * summer.flow.units[place] < branch.wood.thirst
    if starves and branch.has_starved and place != trunk { return none }
    return Branch { ..branch, has_starved: starves }
  }

  parent = summer.tree.branches[below(place)] else return none
  sap = summer.flow.units[below(place)]
  if parent.is_tied or sap / parent.wood.thirst < 2 or sap * parent.wood.vigor < 60 { return none }
  Branch { wood: parent.wood }
}

// The tree as the next winter finds it.
pub fn after(summer: Summer) -> Tree {
  claim never panics
  claim every place in 0..place_count { result.branches[place] == grown(summer, place) }

  // A tip that bore an apple is never lost, and nor is a branch that carries others.
  claim every crop in summer.crops { crop.apples() == 0 or result.has(crop.place) }
  claim every place in 0..place_count { not summer.tree.is_fork(place) or result.has(place) }

  // Wood never turns into another variety, and a new shoot is the variety that it grew from.
  claim every place in 0..place_count {
    result.wood(place) is none
      or result.wood(place) == (summer.tree.wood(place) else summer.tree.wood(below(place)))
  }

  // Nothing is lost but a tip that has starved twice.
  claim every place in 0..place_count {
    if summer.tree.has(place) and not will_wither(summer, place) { result.has(place) }
  }

  var tree = summer.tree
  for place in 0..place_count {
    invariant every other in 0..place_count {
      tree.branches[other]
        == if other < place { grown(summer, other) } else { summer.tree.branches[other] }
    }

    if will_wither(summer, place) {
      tree.cut(place)
    } else if tree.has(place) {
      tree.set_starved(place, is_starving(summer, place))
    } else if will_sprout(summer, below(place)) {
      tree.sprout(place)
    }
  }

  tree
}

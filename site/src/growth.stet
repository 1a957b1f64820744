// What a summer does to the wood: well-fed branches sprout, and starved ones wither.
import ./frame { Place, below, place_count, trunk }
import ./harvest { Summer }
import ./tree { Tree }

// A branch sprouts when its sap times its wood's vigor comes to this.
const sprouting_point = 60

// A tip withers if it starves for two summers running.
pub fn will_wither(summer: Summer, place: Place) -> Bool {
  place != trunk and is_starving(summer, place) and summer.tree.branches[place]?.has_starved == true
}

fn is_starving(summer: Summer, place: Place) -> Bool {
  summer.crop_at(place)?.health() == :starving
}

// Whether the branch in this place will fill the empty places above it with shoots. It needs sap
// enough for two apples, and one that's tied down never does.
pub fn will_sprout(summer: Summer, place: Place) -> Bool {
  if place >= frame.fork_count { return false }
  branch = summer.tree.branches[place] else return false
  sap = summer.flow.units[place]
  has_room = summer.tree.branches[frame.first_above(place)..frame.end_above(place)].has(none)
  is_fed = sap >= 2 * branch.wood.thirst and sap * branch.wood.vigor >= sprouting_point
  has_room and is_fed and not branch.is_tied
}

// The tree as the next winter finds it.
pub fn after(summer: Summer) -> Tree {
  // Wood never turns into another variety, and a new shoot is the variety that it grew from.
  claim every place in 0..place_count {
    result.wood(place) is none
      or result.wood(place) == (summer.tree.wood(place) else summer.tree.wood(below(place)))
  }

  // Nothing is lost but a tip that has starved twice.
  claim every place in 0..place_count {
    if summer.tree.has(place) and not will_wither(summer, place) { result.has(place) }
  }

  var tree = summer.tree
  for place in 0..place_count {
    invariant every other in place..place_count { tree.wood(other) == summer.tree.wood(other) }
    invariant every other in 0..place {
      if summer.tree.has(other) {
        tree.wood(other) == if will_wither(summer, other) { none } else { summer.tree.wood(other) }
      } else {
        not tree.has(other) or tree.wood(other) == summer.tree.wood(below(other))
      }
    }

    if will_wither(summer, place) {
      tree.cut(place)
    } else if tree.has(place) {
      tree.set_starved(place, is_starving(summer, place))
    } else if will_sprout(summer, below(place)) {
      tree.sprout(place)
    }
  }

  tree
}

// How the page describes branches and jobs.
import ./frame { Place, trunk }
import ./harvest { Crop, Summer }
import ./jobs { Job }
import ./tree { Tree }

pub fn apples(count: Int) -> Text { count.with_noun("apple", "apples") }

// As in "Satchel tip A12".
pub fn branch(tree: Tree, place: Place) -> Text {
  if place == trunk { return "The trunk" }
  wood = tree.wood(place) else return "Bud {frame.name(place)}"
  "{wood.label} {if tree.is_tip(place) { "tip" } else { "fork" }} {frame.name(place)}"
}

// As in "6 sap, hungry".
pub fn crop(crop: Crop) -> Text {
  outcome = if crop.apples() > 0 { apples(crop.apples()) } else { "{crop.health().name}" }
  "{crop.sap} sap, {outcome}"
}

// As in "Satchel tip A12: 11 sap, 2 apples".
pub fn forecast(summer: Summer, place: Place) -> Text {
  detail = summer.crop_at(place).map(crop) else "{summer.flow.units[place]} sap"
  "{branch(summer.tree, place)}: {detail}"
}

pub fn job(job: Job) -> Text {
  place = frame.name(job.place())
  match job {
    :graft(_, twig, _) => "Graft {twig.label} at {place}"
    :prune(_) => "Prune {place}"
    :tie(_) => "Tie down {place}"
    :untie(_) => "Untie {place}"
  }
}

// As in "Satchel, Foxcoat and Dormouse".
pub fn list(names: [Text]) -> Text {
  if names.size <= 1 { return names.join("") }
  "{names[..names.size - 1].join(", ")} and {names[names.size - 1]}"
}

expect [list([]), list(["a"]), list(["a", "b", "c"])] == ["", "a", "a, b and c"]

// How the page describes branches and jobs.
import ./frame { Place, trunk }
import ./growth
import ./harvest { Crop, Summer }
import ./jobs { Job }
import ./joins { are_kin }
import ./offers { Offer }
import ./requests { Request }
import ./tree { Tree }
import ./varieties { Family, Variety }

pub fn apples(count: Int) -> Text { count.with_noun("apple", "apples") }

// As in "Satchel tip A12".
pub fn branch(tree: Tree, place: Place) -> Text {
  if place == trunk { return "The trunk" }
  wood = tree.wood(place) else return "Bud {frame.name(place)}"
  "{wood.label} {if tree.is_tip(place) { "tip" } else { "fork" }} {frame.name(place)}"
}

// As in "14 apples, with 3 of the twelve among them."
pub fn harvest(summer: Summer) -> Text {
  total = apples(summer.crops.sum(crop => crop.apples()))
  match summer.ripe().size {
    0 => "{total}, and none of the twelve."
    12 => "{total}, with all twelve among them."
    count => "{total}, with {count} of the twelve among them."
  }
}

// As in "6 sap, hungry".
pub fn crop(crop: Crop) -> Text {
  outcome = if crop.apples() > 0 { apples(crop.apples()) } else { "{crop.health().name}" }
  "{crop.sap} sap, {outcome}"
}

// As in "Satchel tip A12: 11 sap, 2 apples".
pub fn forecast(summer: Summer, place: Place) -> Text {
  detail = summer.crop_at(place).map(crop) else "{summer.flow.units[place]} sap"
  warning = if growth.will_wither(summer, place) { ", will wither" } else { "" }
  "{branch(summer.tree, place)}: {detail}{warning}"
}

// As in "Graft at B21: 6 sap, hungry". If the tip that's there now will wither, that's said too.
pub fn offer(summer: Summer, offer: Offer) -> Text {
  graft = "Graft at {frame.name(offer.place)}: {offer.crop.map(crop) else "won't take"}"
  if not growth.will_wither(summer, offer.place) { return graft }
  "{graft}. Now {forecast(summer, offer.place)}"
}

// A plan's heading is the same with the tick as without, since a second line would push the box
// from under the pointer.
pub fn heading(job: Job) -> Text {
  place = frame.name(job.place())
  match job {
    :graft(_, twig, _) | :splice(_, twig, _) => "Graft {twig.label} at {place}"
    :prune(_) => "Prune {place}"
    :tie(_) => "Tie down {place}"
    :untie(_) => "Untie {place}"
  }
}

// A job that has been done, as the diary lists it.
pub fn job(job: Job) -> Text {
  if job.as_graft()?.keeps_branches == true {
    "{heading(job)}, keeping its branches"
  } else {
    heading(job)
  }
}

// As in "1 of 2".
pub fn tally(request: Request, summer: Summer) -> Text {
  "{summer.apples(request.variety)} of {request.wanted}"
}

// A neighbor's name in the middle of a sentence, as in "the vicar".
pub fn in_sentence(name: Str) -> Text { name.replace("The ", "the ") }

// Why a twig can't go in a place.
pub fn refusal(tree: Tree, place: Place, twig: Variety) -> Text {
  if tree.is_tip(trunk) { return "The trunk stays as it is." }
  stock = tree.stock(place) else return "The trunk stays as it is. Choose a branch."
  if tree.wood(place) == twig { return "That's {twig.label} already." }
  bridges = Family.all.filter(it => are_kin(stock.family, it) and are_kin(it, twig.family))
  needed = bridges.map(family => family.label).join(" or ")
  "{twig.label} won't take on {stock.label} without a {needed} bridge, and you have none."
}

// Why a graft that would take at a fork can't keep what grows on it.
pub fn why_not_keep(tree: Tree, fork: Place, twig: Variety) -> Text {
  misfits = tree.misfits(fork, twig)
  if misfits.is_empty() { return "It's that wood already, so nothing would change." }
  pieces = misfits.map(place => {
    branch = tree.branches[place] else never
    kind = if branch.bridge is none { "wood" } else { "bridge" }
    "{branch.foot().label} {kind} at {frame.name(place)}"
  })

  "The {pieces.join(" and the ")} wouldn't knit with {twig.label}."
}

// As in "Satchel, Foxcoat and Dormouse".
pub fn list(names: [Text]) -> Text {
  if names.size <= 1 { return names.join("") }
  "{names[..names.size - 1].join(", ")} and {names[names.size - 1]}"
}

pub fn names(varieties: [Variety]) -> Text { list(varieties.map(variety => variety.label)) }

expect [list([]), list(["a"]), list(["a", "b", "c"])] == ["", "a", "a, b and c"]

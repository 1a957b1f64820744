// The grafts that the page offers: the ways to join a twig in a place, and the places that are held
// out to a twig in the hand.
import ./frame { Place, place_count }
import ./game { Game }
import ./harvest { Crop, Summer }
import ./jobs { Graft, Job }
import ./joins
import ./varieties { Variety }

// Says that a bridge, if there's one, is of a third variety.
spec fn is_third(stock: Variety?, bridge: Variety?, twig: Variety) -> Bool {
  bridge is none or (bridge != stock and bridge != twig)
}

// A bridge of the stock's wood or the twig's would take, but is no bridge at all.
pub spec fn has_odd_bridge(game: Game, job: Job) -> Bool {
  job.as_graft() is some(graft)
    and not is_third(game.tree().stock(graft.place), graft.bridge, graft.twig)
}

// The page offers every job that can be done, but for one with such a bridge.
pub spec fn is_offered(game: Game, job: Job) -> Bool {
  game.try_out(job) is not none and not has_odd_bridge(game, job)
}

// The ways to graft a twig in a place, best join first. A none is the way without a bridge.
pub fn ways_to_graft(game: Game, place: Place, twig: Variety) -> List<Variety?> {
  claim every bridge in result { is_third(game.tree().stock(place), bridge, twig) }
  claim every bridge: Variety? {
    if is_offered(game, :graft(place, twig, bridge)) { result.has(bridge) }
  }

  stock = game.tree().stock(place) else return []
  var ways: List<Variety?> = [none]
  pieces = game.bridges()
  for at, piece in pieces {
    invariant ways.has(none) and every way in ways { is_third(stock, way, twig) }
    invariant every seen in pieces[..at] { seen == stock or seen == twig or ways.has(seen) }

    if piece != stock and piece != twig { ways.push(piece) }
  }

  prove every bridge: Variety? {
    if is_offered(game, :graft(place, twig, bridge)) { ways.has(bridge) }
  }

  ways.retain(bridge => Job.graft(place, twig, bridge).done_to(game.tree()) is not none)
  prove every bridge: Variety? {
    if is_offered(game, :graft(place, twig, bridge)) { ways.has(bridge) }
  }

  ways.sort_by(bridge => (bridge is not none, -joins.quality(stock, bridge, twig)))
  ways
}

// A graft in this place with the best of those joins, if there's any.
pub fn best_graft(game: Game, place: Place, twig: Variety) -> Job? {
  :graft(place, twig, try ways_to_graft(game, place, twig).first())
}

// Whether this graft could be made with the branches above it left on.
pub fn can_keep_branches(game: Game, graft: Graft) -> Bool {
  game.try_out(Graft { ..graft, keeps_branches: true }.job()) is not none
}

// `crop` is none where the twig wouldn't take, even with a bridge.
pub data Offer { key place: Place, crop: Crop? }

// A place is spare if grafting there would cost no variety its last tip. Any other branch can be
// grafted too, but isn't held out.
fn is_spare(summer: Summer, place: Place) -> Bool {
  tip = summer.crop_at(place) else return jobs.is_bud(summer.tree, place)
  is_only = summer.crops.count(crop => crop.variety == tip.variety) == 1
  place != frame.trunk and (tip.variety == :plain or not is_only)
}

fn crop_if_grafted(game: Game, place: Place, twig: Variety) -> Crop? {
  job = try best_graft(game, place, twig)
  game.forecast(try game.try_out(job)).crop_at(place)
}

pub fn for_twig(game: Game, twig: Variety) -> List<Offer> {
  summer = game.forecast(game.tree())
  var offers = List<Offer>()
  for place in 0..place_count {
    if is_spare(summer, place) and summer.tree.wood(place) != twig {
      offers.push(Offer { place, crop: crop_if_grafted(game, place, twig) })
    }
  }

  offers
}

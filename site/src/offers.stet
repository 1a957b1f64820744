// Where a twig in the hand could go, and how it would fare there.
import ./advice
import ./frame { Place, place_count }
import ./game { Game }
import ./harvest { Crop, Summer }
import ./jobs
import ./varieties { Variety }

// `crop` is none where the twig wouldn't take, even with a bridge.
pub data Offer { key place: Place, crop: Crop? }

// A place is spare if grafting there would cost no variety its last tip. Any other branch can be
// grafted too, but isn't held out.
fn is_spare(summer: Summer, place: Place) -> Bool {
  tip = summer.crop_at(place) else return jobs.is_bud(summer.tree, place)
  is_only = summer.crops.count(crop => crop.variety == tip.variety) == 1
  place != frame.trunk and (tip.variety == :plain or not is_only)
}

fn crop_if_grafted(game: Game, place: Place, twig: Variety) -> Crop? {
  job = try advice.best_graft(game, place, twig)
  game.forecast(try game.try_out(job)).crop_at(place)
}

pub fn for_twig(game: Game, twig: Variety) -> List<Offer> {
  summer = game.forecast(game.tree())
  var offers = List<Offer>()
  for place in 0..place_count {
    if is_spare(summer, place) and summer.tree.wood(place) != twig {
      offers.push(Offer { place, crop: crop_if_grafted(game, place, twig) })
    }
  }

  offers
}

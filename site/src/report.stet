// What there is to tell of one autumn.
import ./frame
import ./game { Autumn }
import ./growth
import ./varieties { Variety, twelve }

pub data Picking { key variety: Variety, apples: Int, is_first: Bool }

pub data Report {
  pickings: List<Picking>,  // The first tastes come first, and the plain apples last.
  barren: List<Variety>,    // These have a tip, and bore nothing.
  withered: List<Variety>,  // There's one for each tip that was lost.
  shoots: Int,
}

pub fn of(autumn: Autumn, earlier: [Autumn]) -> Report {
  // Each label has its variety's true count, and no variety that bore goes without a label.
  spec picked = autumn.summer()
  claim every picking in result.pickings { 0 < picking.apples == picked.apples(picking.variety) }
  claim every variety in Variety.all {
    if picked.apples(variety) > 0 {
      any picking in result.pickings { picking.variety == variety }
    }
  }

  summer = autumn.summer()
  known = game.tasted_in(earlier)
  pickings = Variety.all.map(variety => Picking {
    variety,
    apples: summer.apples(variety),
    is_first: variety != :plain and not known.has(variety),
  })

  grown = growth.after(summer)
  Report {
    pickings: pickings
      .filter(picking => picking.apples > 0)
      .sorted_by(picking => (not picking.is_first, picking.variety == :plain)),
    barren: twelve.filter(variety => summer.best(variety)?.apples() == 0),
    withered: summer.crops.filter(crop => not grown.has(crop.place)).map(crop => crop.variety),
    shoots: frame.places.count(place => grown.has(place) and not autumn.tree.has(place)),
  }
}

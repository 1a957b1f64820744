// What each tip makes of the sap that reaches it.
import ./frame { Place, place_count }
import ./sap { Flow }
import ./tree { Tree }
import ./varieties { Variety }

pub data Crop { key place: Place, variety: Variety, sap: Size }

pub type Health = fruiting | hungry | starving

pub fn Crop.apples(self) -> Size { @sap / @variety.thirst }

// A tip that gets less than half of what one apple takes is starving.
pub fn Crop.health(self) -> Health {
  claim (result == :fruiting) == (@apples() > 0)
  claim (result == :starving) == (2 * @sap < @variety.thirst)

  if @sap >= @variety.thirst { return :fruiting }
  if 2 * @sap >= @variety.thirst { :hungry } else { :starving }
}

// One summer of one tree, with the crop of every tip. The forecast, the harvest and the album are
// all drawn from these.
pub type Summer { pub readonly tree: Tree, pub readonly flow: Flow, pub readonly crops: List<Crop> }
  // A branch bears the variety of its own wood, whatever it grows on.
  claim every crop in @crops { @tree.wood(crop.place) == crop.variety }
  claim every crop in @crops {
    @tree.is_tip(crop.place) and crop.sap == @flow.units[crop.place]
  }
  // The tips together never drink more than the trunk gets.
  claim @crops.sum(crop => crop.sap) <= @flow.units[frame.trunk]
  // No tip is missed, and none is picked twice.
  claim every place in 0..place_count {
    @crops.count(crop => crop.place == place) == if @tree.is_tip(place) { 1 } else { 0 }
  }
  claim every variety: Variety {
    picked(@crops, variety) == borne(@tree, @flow, variety, place_count)
  }

spec fn picked(crops: [Crop], variety: Variety) -> Int {
  crops.sum(crop => if crop.variety == variety { crop.sap / variety.thirst } else { 0 })
}

// The apples of a variety in the places before `end`. Each tip of its wood bears one for every
// whole thirst of the sap that reaches it, so tips never pool their sap.
spec fn borne(tree: Tree, flow: Flow, variety: Variety, end: Int) -> Int {
  require 0 <= end <= place_count

  range_list(0, end).sum(place => {
    if tree.is_tip(place) and tree.wood(place) == variety {
      flow.units[place] / variety.thirst
    } else {
      0
    }
  })
}

// Where the places end that get their sap from those before this one.
spec fn reached(place: Int) -> Int {
  if place == 0 { 1 } else { min(2 * place + 2, place_count) }
}

pub fn summer(tree: Tree, from_roots: Size) -> Summer {
  claim result.tree == tree and result.flow.units[frame.trunk] == from_roots
  claim result.flow == sap.flow(tree, from_roots)

  // The tips together never drink more than the roots gave.
  claim result.crops.sum(crop => crop.sap) <= from_roots

  flow = sap.flow(tree, from_roots)
  var crops = List<Crop>()
  for place in 0..place_count {
    // What has been drunk, and what is on its way to the places that are still to come.
    invariant crops.sum(crop => crop.sap) + flow.units[place..reached(place)].sum() <= from_roots
    invariant every other in 0..place_count {
      crops.count(crop => crop.place == other)
        == if other < place and tree.is_tip(other) { 1 } else { 0 }
    }

    invariant every variety: Variety { picked(crops, variety) == borne(tree, flow, variety, place) }

    if tree.is_tip(place) and tree.wood(place) is some(variety) {
      crops.push(Crop { place, variety, sap: flow.units[place] })
    }
  }

  Summer { tree, flow, crops }
}

pub spec fn Summer.bears(self, variety: Variety) -> Bool {
  any place in 0..place_count {
    @tree.is_tip(place) and @tree.wood(place) == variety and @flow.units[place] >= variety.thirst
  }
}

pub fn Summer.apples(self, variety: Variety) -> Int {
  claim never panics
  claim result == borne(@tree, @flow, variety, place_count)

  // Nobody is handed an apple of a variety that isn't on the tree.
  claim @tree.grows(variety) or result == 0

  // Nor does anyone go without, once a tip of that wood has the sap for an apple.
  claim (result > 0) == @bears(variety)

  prove every at in 0..=@crops.size {
    0
      <= picked(@crops[..at], variety)
      <= @crops[..at].sum(crop => crop.sap)
      <= @crops.sum(crop => crop.sap)
  }

  @crops.sum(crop => if crop.variety == variety { crop.apples() } else { 0 })
}

pub fn Summer.crop_at(self, place: Place) -> Crop? {
  claim match result {
    none => not @tree.is_tip(place)
    some(crop) => @tree.is_tip(place)
      and crop.place == place
      and crop.variety == @tree.wood(place)
      and crop.sap == @flow.units[place]
  }

  @crops.first_where(crop => crop.place == place)
}

// Those of the twelve that bear at least one apple.
pub fn Summer.ripe(self) -> List<Variety> {
  claim every variety: Variety {
    result.has(variety) == (variety != :plain and @bears(variety))
  }

  claim (result.size == 12) == every variety in varieties.twelve { @bears(variety) }

  varieties.twelve.filter(variety => @apples(variety) > 0)
}

// A variety's best-fed tip, if it has any.
pub fn Summer.best(self, variety: Variety) -> Crop? {
  claim if result is some(best) { @crops.has(best) and best.variety == variety }
  claim every crop in @crops {
    if crop.variety == variety { result is some(best) and best.sap >= crop.sap }
  }

  @crops.filter(crop => crop.variety == variety).max_by(crop => crop.sap)
}

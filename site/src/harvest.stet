// What each tip makes of the sap that reaches it.
import ./frame { Place, place_count }
import ./sap { Flow }
import ./tree { Tree }
import ./varieties { Variety }

pub data Crop { key place: Place, variety: Variety, sap: Size }

pub type Health = fruiting | hungry | starving

pub fn Crop.apples(self) -> Size { @sap / @variety.thirst }

// A tip that gets less than half of what one apple takes is starving.
pub fn Crop.health(self) -> Health {
  claim (result == :fruiting) == (@apples() > 0)

  if @sap >= @variety.thirst { return :fruiting }
  if 2 * @sap >= @variety.thirst { :hungry } else { :starving }
}

// One summer of one tree, with the crop of every tip. The forecast, the harvest and the album are
// all drawn from these.
pub type Summer { pub readonly tree: Tree, pub readonly flow: Flow, pub readonly crops: List<Crop> }
  // A branch bears the variety of its own wood, whatever it grows on.
  claim every crop in @crops { @tree.wood(crop.place) == crop.variety }
  claim every crop in @crops {
    @tree.is_tip(crop.place) and crop.sap == @flow.units[crop.place]
  }

// Where the places end that get their sap from those before this one.
spec fn reached(place: Int) -> Int {
  if place == 0 { 1 } else { min(2 * place + 2, place_count) }
}

pub fn summer(tree: Tree, from_roots: Size) -> Summer {
  claim result.tree == tree and result.flow.units[frame.trunk] == from_roots

  // The tips together never drink more than the roots gave.
  claim result.crops.sum(crop => crop.sap) <= from_roots

  // No tip is missed, and none is picked twice.
  claim every place in 0..place_count {
    result.crops.count(crop => crop.place == place) == if tree.is_tip(place) { 1 } else { 0 }
  }

  flow = sap.flow(tree, from_roots)
  var crops = List<Crop>()
  for place in 0..place_count {
    // What has been drunk, and what is on its way to the places that are still to come.
    invariant crops.sum(crop => crop.sap) + flow.units[place..reached(place)].sum() <= from_roots
    invariant every other in 0..place_count {
      crops.count(crop => crop.place == other)
        == if other < place and tree.is_tip(other) { 1 } else { 0 }
    }

    if tree.is_tip(place) and tree.wood(place) is some(variety) {
      crops.push(Crop { place, variety, sap: flow.units[place] })
    }
  }

  Summer { tree, flow, crops }
}

pub fn Summer.apples(self, variety: Variety) -> Int {
  // Nobody is handed an apple of a variety that isn't on the tree.
  claim @tree.grows(variety) or result == 0

  @crops.sum(crop => if crop.variety == variety { crop.apples() } else { 0 })
}

pub fn Summer.crop_at(self, place: Place) -> Crop? {
  @crops.first_where(crop => crop.place == place)
}

// Those of the twelve that bear at least one apple.
pub fn Summer.ripe(self) -> List<Variety> {
  varieties.twelve.filter(variety => @apples(variety) > 0)
}

// A variety's best-fed tip, if it has any.
pub fn Summer.best(self, variety: Variety) -> Crop? {
  @crops.filter(crop => crop.variety == variety).max_by(crop => crop.sap)
}

// All that differs from one game to the next, which a seed decides: the first tree, the weather,
// the order in which the neighbors call, and the apples that the gardener most wants.
import random
import ./frame
import ./tree { Tree }
import ./varieties { Variety }

pub const last_year = 12
pub const most_gifts = 3

pub type Year = Int where 1 <= it <= last_year

pub table Weather | label: Str | extra_sap: Int {
  dry             | "dry"      | -8
  mild            | "mild"     | 0
  wet             | "wet"      | 8
}

pub data Garden { seed: u32 }

// Each use has its own stream of random numbers, so that none disturbs another.
type Use = shape | visits | wishes | weather

fn Garden.dice(self, use: Use) -> random.Rng { random.stream(@seed, Int(use)) }

// Three limbs and six boughs, of which four have forked again.
pub fn Garden.first_tree(self) -> Tree {
  claim never panics

  var tree = Tree(), dice = @dice(:shape)
  for place in 1..10 {
    invariant every other in 0..frame.place_count { tree.has(other) == (other < place) }

    tree.sprout(place)
  }

  forked = dice.sample([4, 5, 6, 7, 8, 9], 4)
  for place in 10..frame.fork_count {
    invariant every other in 0..10 { tree.has(other) }
    invariant every other in place..frame.place_count { not tree.has(other) }

    if forked.has(frame.below(place)) { tree.sprout(place) }
  }

  tree
}

// The three delicate apples that the gardener most wants to taste.
pub fn Garden.wishes(self) -> List<Variety> {
  var dice = @dice(:wishes)
  dice.sample(varieties.twelve.filter(variety => variety.is_delicate()), 3)
}

pub fn Garden.weather(self, year: Year) -> Weather {
  if year == 1 { return :mild }
  var dice = @dice(:weather)
  List.filled_by(year, _ => Weather.all[dice.below(3)])[year - 1]
}

// The roots spread, and give more sap each year.
pub fn Garden.root_sap(self, year: Year) -> Size {
  claim (result - (80 + 12 * (year - 1))).abs() <= 8

  68 + 12 * year + @weather(year).extra_sap
}

// A pippin and a russet come first, since the others need them as bridges. After that, each winter
// brings one twig that needs a bridge.
fn Garden.arrivals(self) -> List<List<Variety>> {
  var dice = @dice(:visits)
  var pippins: List<Variety> = [:harlequin, :lamplighter]
  var russets: List<Variety> = [:satchel, :foxcoat]
  var small: List<Variety> = [:ladybird, :dormouse]
  var fussy: List<Variety> = [:inkwell, :rosewater, :hoarfrost, :moonglass]
  dice.shuffle(edit pippins)
  dice.shuffle(edit russets)
  dice.shuffle(edit small)
  dice.shuffle(edit fussy)

  var easy: List<Variety> = [:bellringer, :thunderhead, pippins[1], russets[1], small[1]]
  dice.shuffle(edit easy)
  [
    [pippins[0], russets[0], small[0]],
    [easy[0], fussy[0]],
    [easy[1], fussy[1]],
    [easy[2], fussy[2]],
    [easy[3], easy[4], fussy[3]],
  ]
}

// The twigs that the neighbors bring. One that was left unused, or lost, is brought again.
pub fn Garden.gifts(self, year: Year, tree: Tree) -> List<Variety> {
  claim never panics
  claim result.size <= most_gifts
  claim every gift in result { not tree.grows(gift) }

  // No twig comes before its year, and one that's due is left out only when the basket is full.
  spec arrivals = @arrivals()
  claim every gift in result {
    any i in 0..min(year, arrivals.size) { arrivals[i].has(gift) }
  }

  claim every i in 0..min(year, arrivals.size) {
    every twig in arrivals[i] {
      tree.grows(twig) or result.has(twig) or result.size == most_gifts
    }
  }

  var gifts = List<Variety>()
  for index, twigs in @arrivals() {
    if index < year { gifts.extend(twigs.filter(twig => not tree.grows(twig))) }
  }

  gifts.truncate(most_gifts)
  gifts
}

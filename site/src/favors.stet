// What favors buy, and how many there are to spend.
import ./game { Autumn }
import ./garden { last_year }
import ./requests { Round }
import ./tree { Tree }

pub const compost_sap = 12

// Each costs one favor, and `most` can be bought in a winter.
pub table Help | label: Str       | most: Int {
  hand         | "A helping hand" | 1
  compost      | "Compost"        | 2
}

// `after_days` is how many jobs had been done by then, which gives it its place among them.
pub data Purchase { help: Help, after_days: u8 }

pub fn count_of(purchases: [Purchase], help: Help) -> Size {
  purchases.count(purchase => purchase.help == help)
}

// The tree and the sap that a winter's latest suggestion was for, and the favors that all of its
// suggestions have cost.
pub data Advice { tree: Tree, from_roots: u16, paid: u8 }

// Why a hand or compost can't be bought now.
pub type Obstacle = not_winter | had_the_most | no_favor

// Why advice can't be had now.
pub type Silence = no_day | no_favor

// The favors that one winter took, by what they went on.
pub data Spending { hands: u8 = 0, loads: u8 = 0, advice: u8 = 0 }
  where hands <= Help.hand.most and loads <= Help.compost.most

pub fn Spending.total(self) -> Size { Int(@hands) + @loads + @advice }

// The favors that these years left over. `rounds` has the requests of each page of the album.
pub fn kept(rounds: [Round], album: [Autumn]) -> Int {
  require rounds.size <= last_year and album.size <= last_year
  claim never panics

  rounds.sum(round => Int(round.filled)) - album.sum(autumn => Int(autumn.spent.total()))
}

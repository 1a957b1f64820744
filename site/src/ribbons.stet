// The three things to aim for, from the easiest to the hardest.
import ./game { Autumn }
import ./varieties { Variety, twelve }

pub table Ribbon | title: Str                      | goal: Int {
  wishes         | "Taste the three you most want" | 3
  tasting        | "Taste all twelve"              | 12
  together       | "Pick all twelve in one autumn" | 12
}

pub fn Ribbon.progress(self, album: [Autumn], wishes: [Variety]) -> Int {
  match self {
    :wishes => game.tasted_in(album).count(variety => wishes.has(variety))
    :tasting => game.tasted_in(album).size
    :together => album.map(autumn => autumn.summer().ripe().size).max() else 0
  }
}

// The year in which the ribbon was won, if it has been.
pub fn Ribbon.year_won(self, album: [Autumn], wishes: [Variety]) -> Int? {
  for year in 1..=album.size {
    if @progress(album[..year], wishes) >= @goal { return year }
  }

  none
}

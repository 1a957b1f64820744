// The four things to aim for.
import ./game { Autumn }
import ./requests { Round }
import ./varieties { Variety, twelve }

pub table Ribbon | title: Str                      | goal: Int {
  wishes         | "Taste the three you most want" | 3
  tasting        | "Taste all twelve"              | 12
  together       | "Pick all twelve in one autumn" | 12
  requests       | "Fill six requests"             | 6
}

// `rounds` has the requests of each page of the album.
pub fn Ribbon.progress(self, album: [Autumn], rounds: [Round], wishes: [Variety]) -> Int {
  match self {
    :wishes => game.tasted_in(album).count(variety => wishes.has(variety))
    :tasting => game.tasted_in(album).size
    :together => album.map(autumn => autumn.summer().ripe().size).max() else 0
    :requests => rounds.sum(round => round.filled)
  }
}

// The year in which the ribbon was won, if it has been.
pub fn Ribbon.year_won(self, album: [Autumn], rounds: [Round], wishes: [Variety]) -> Int? {
  for year in 1..=album.size {
    if @progress(album[..year], rounds[..year], wishes) >= @goal { return year }
  }

  none
}

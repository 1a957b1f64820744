// What the neighbors ask for each winter. It all follows from the album, so none of it is saved.
import ./game { Autumn }
import ./garden { Garden, last_year }
import ./harvest { Summer }
import ./referee
import ./varieties { Variety, twelve }

pub const most_requests = 2

pub data Request { key variety: Variety, wanted: Int }

pub fn Request.is_filled_by(self, summer: Summer) -> Bool { summer.apples(@variety) >= @wanted }

// One year's requests, and how many of them its harvest filled.
pub data Round { requests: List<Request>, filled: Size }

// The latest year in which a variety was asked for, or 0 if it never was.
fn last_asked(earlier: [Round], variety: Variety) -> Int {
  at = earlier.find_last_where(round => round.requests.any(request => request.variety == variety))
  (at else -1) + 1
}

// `left_alone` is the summer that the tree would have with no job and no compost.
fn choose(left_alone: Summer, earlier: [Round]) -> List<Request> {
  var due = twelve.filter(variety => left_alone.tree.grows(variety))
  due.sort_by(variety => (last_asked(earlier, variety), Int(variety)))
  due.truncate(most_requests)
  due.map(variety => Request { variety, wanted: left_alone.apples(variety) + 1 })
}

// The summer after these autumns, if the gardener did nothing.
fn left_alone(garden: Garden, album: [Autumn]) -> Summer {
  require album.size < last_year

  tree = referee.tree_after(garden, copy album.last())
  harvest.summer(tree, garden.root_sap(album.size + 1))
}

// There's one for each page of the album.
pub fn rounds(garden: Garden, album: [Autumn]) -> List<Round> {
  require album.size <= last_year

  var found = List<Round>()
  for at, autumn in album {
    requests = choose(left_alone(garden, album[..at]), found)
    summer = autumn.summer()
    found.push(Round { requests, filled: requests.count(request => request.is_filled_by(summer)) })
  }

  found
}

// The requests of the winter that follows these autumns.
pub fn after(garden: Garden, album: [Autumn]) -> List<Request> {
  require album.size < last_year

  choose(left_alone(garden, album), rounds(garden, album))
}

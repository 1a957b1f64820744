// What the neighbors ask for each winter. It all follows from the album, so none of it is saved.
import ./game { Autumn }
import ./garden { Garden, last_year }
import ./harvest { Summer }
import ./referee
import ./varieties { Variety, twelve }

pub const most_requests = 2

pub data Request { key variety: Variety, wanted: Int }

pub fn Request.is_filled_by(self, summer: Summer) -> Bool { summer.apples(@variety) >= @wanted }

pub fn count_filled(requests: [Request], summer: Summer) -> Size {
  claim result == requests.count(request => summer.apples(request.variety) >= request.wanted)

  requests.count(request => request.is_filled_by(summer))
}

pub type Filled = Int where 0 <= it <= most_requests

// One year's requests, and how many of them its harvest filled.
pub data Round { requests: List<Request>, filled: Filled }

// The latest year in which a variety was asked for, or 0 if it never was.
fn last_asked(earlier: [Round], variety: Variety) -> Int {
  claim 0 <= result <= earlier.size
  claim result == 0 or earlier[result - 1].requests.any(request => request.variety == variety)
  claim every i in result..earlier.size {
    every request in earlier[i].requests { request.variety != variety }
  }

  at = earlier.find_last_where(round => round.requests.any(request => request.variety == variety))
  (at else -1) + 1
}

// Says that one variety has waited longer than another, or as long and is before it on the shelf.
spec fn is_ahead(earlier: [Round], first: Variety, second: Variety) -> Bool {
  (one, other) = (last_asked(earlier, first), last_asked(earlier, second))
  one < other or (one == other and Int(first) < Int(second))
}

// `left_alone` is the summer that the tree would have with no job and no compost.
pub fn choose(left_alone: Summer, earlier: [Round]) -> List<Request> {
  claim never panics
  claim result.size == min(2, twelve.count(variety => left_alone.tree.grows(variety)))
  claim every request in result {
    request.variety != :plain
      and left_alone.tree.grows(request.variety)
      and request.wanted == left_alone.apples(request.variety) + 1
  }

  // None is asked for twice, and none that grows is passed over for one that's behind it.
  claim result.size < 2 or is_ahead(earlier, result[0].variety, result[1].variety)
  claim every variety in twelve {
    if left_alone.tree.grows(variety) and not result.any(request => request.variety == variety) {
      every request in result { is_ahead(earlier, request.variety, variety) }
    }
  }

  // No favor is earned by doing nothing.
  claim every request in result { not request.is_filled_by(left_alone) }

  var due = twelve.filter(variety => left_alone.tree.grows(variety))
  due.sort_by(variety => (last_asked(earlier, variety), Int(variety)))
  prove every i, variety in due {
    every j in i + 1..due.size { is_ahead(earlier, variety, due[j]) }
  }

  due.truncate(most_requests)
  due.map(variety => Request { variety, wanted: left_alone.apples(variety) + 1 })
}

// The summer after these autumns, if the gardener did nothing.
fn left_alone(garden: Garden, album: [Autumn]) -> Summer {
  require album.size < last_year

  tree = referee.tree_after(garden, copy album.last())
  harvest.summer(tree, garden.root_sap(album.size + 1))
}

// The round of the page that follows `before`, whose own rounds are `earlier`.
pub fn round_of(garden: Garden, before: [Autumn], earlier: [Round], autumn: Autumn) -> Round {
  require before.size < last_year
  claim never panics

  requests = choose(left_alone(garden, before), earlier)
  Round { requests, filled: count_filled(requests, autumn.summer()) }
}

// There's one for each page of the album.
pub fn rounds(garden: Garden, album: [Autumn]) -> List<Round> {
  require album.size <= last_year
  claim never panics
  claim terminates
  claim result.size == album.size
  claim every i, round in result { round == round_of(garden, album[..i], result[..i], album[i]) }

  var found = List<Round>()
  for at, autumn in album { found.push(round_of(garden, album[..at], found, autumn)) }

  found
}

// The requests of the winter that follows these autumns.
pub fn after(garden: Garden, album: [Autumn]) -> List<Request> {
  require album.size < last_year

  choose(left_alone(garden, album), rounds(garden, album))
}

// A later page never changes what an earlier year was asked for, or what it filled.
pub proof fn rounds_stand(garden: Garden, album: [Autumn], longer: [Autumn], count: Int) {
  require 0 <= count <= album.size <= longer.size <= last_year and longer[..album.size] == album
  claim rounds(garden, longer)[..count] == rounds(garden, album)[..count]

  if count > 0 { rounds_stand(garden, album, longer, count - 1) }
}

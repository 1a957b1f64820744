// What could have happened in a game, stated apart from the code that plays one. Game's claims are
// made of these, so they're proved of every move, and tested whenever a saved game is read.
// It takes a job apart for itself, and not by `Job.as_graft`, so that one slip can't change both it
// and the game. `stet check` stops any edit here that it can't prove keeps old games readable.
import ./favors { Purchase, compost_sap }
import ./frame { Place, place_count }
import ./game { Autumn, Day, days_per_winter }
import ./garden { Garden, Year, last_year }
import ./growth
import ./jobs { Job }
import ./requests { Round }
import ./tree { Tree }
import ./varieties { Variety, twelve }

// What a winter starts with.
pub data Start { tree: Tree, gifts: List<Variety> }

pub fn start(garden: Garden, year: Year, tree: Tree) -> Start {
  claim never panics

  Start { tree, gifts: garden.gifts(year, tree) }
}

// The tree that a winter finds, given the autumn before it.
pub fn tree_after(garden: Garden, autumn: Autumn?) -> Tree {
  claim never panics

  if autumn is some(last) { growth.after(last.summer()) } else { garden.first_tree() }
}

// Any wood that the gardener has will do for a bridge.
pub fn Start.has_wood(self, wood: Variety) -> Bool {
  wood == :plain or @tree.grows(wood) or @gifts.has(wood)
}

// A cutting can be grafted again and again, but a gift only once.
pub fn Start.has_twig(self, earlier: [Day], twig: Variety) -> Bool {
  is_used = earlier.any(
    day => day.job is :graft(_, grafted, _) | :splice(_, grafted, _) and grafted == twig
  )
  (twig != :plain and @tree.grows(twig)) or (@gifts.has(twig) and not is_used)
}

pub fn Start.has_wood_for(self, earlier: [Day], job: Job) -> Bool {
  match job {
    :graft(_, twig, none) | :splice(_, twig, none) => @has_twig(earlier, twig)
    :graft(_, twig, some(piece)) | :splice(_, twig, some(piece)) =>
      @has_twig(earlier, twig) and @has_wood(piece)
    else => true
  }
}

pub fn Start.is_fair_day(self, earlier: [Day], day: Day) -> Bool {
  claim never panics

  @has_wood_for(earlier, day.job) and day.job.done_to(earlier.last()?.tree else @tree) == day.tree
}

fn Start.is_altered(self, tree: Tree, place: Place) -> Bool {
  tree.has(place) and tree.branches[place] != @tree.branches[place]
}

// How many of a tree's branches aren't as this winter found them. A job adds at most one.
fn Start.count_altered(self, tree: Tree) -> Size {
  claim result == @altered_before(tree, place_count)

  List.filled_by(place_count, place => place).count(place => @is_altered(tree, place))
}

// An earlier winter's jobs aren't saved, so this asks only for what any such jobs would keep to.
pub fn Start.could_leave(self, tree: Tree, job_count: Int) -> Bool {
  @count_altered(tree) <= job_count
    and tree.branches.all(branch => @has_wood(branch?.wood else :plain))
}

pub type Foul = wrong_sap | impossible_tree | in_debt

// What's wrong with a page of the album, if anything. It needs its own year's sap, and a tree that
// one winter could have made from the page before, with the help that it paid for.
pub fn foul_in(garden: Garden, year: Year, before: Autumn?, autumn: Autumn) -> Foul? {
  claim never panics
  claim terminates

  if autumn.from_roots != garden.root_sap(year) + compost_sap * Int(autumn.spent.loads) {
    return :wrong_sap
  }

  days = days_per_winter + Int(autumn.spent.hands)
  if not start(garden, year, tree_after(garden, before)).could_leave(autumn.tree, days) {
    return :impossible_tree
  }

  none
}

// Says that each purchase has its place among the jobs, and that a hand came before its fifth day.
pub fn are_in_order(purchases: [Purchase], job_count: Int) -> Bool {
  every i, purchase in purchases {
    purchase.after_days <= job_count
      and (i == 0 or purchases[i - 1].after_days <= purchase.after_days)
      and (purchase.help != :hand or purchase.after_days <= days_per_winter)
  }
}

// Says that no winter spent more favors than the autumns before it had left. `spent_since` is what
// has gone since the last page.
pub fn pays_its_way(rounds: [Round], album: [Autumn], spent_since: Int) -> Bool {
  require rounds.size == album.size <= last_year

  spent_since <= favors.kept(rounds, album) and every i in 0..album.size {
    album[i].spent.total() <= favors.kept(rounds[..i], album[..i])
  }
}

pub fn foul_in_favors(garden: Garden, album: [Autumn], spent_since: Int) -> Foul? {
  require album.size <= last_year

  if pays_its_way(requests.rounds(garden, album), album, spent_since) { none } else { :in_debt }
}

pub fn is_win(autumn: Autumn) -> Bool {
  claim never panics

  autumn.summer().ripe().size == twelve.size
}

// Whatever fair days do to the tree, it will pass as a page of the album.
pub proof fn fair_days_could_leave(start: Start, days: [Day]) {
  require every i, day in days { start.is_fair_day(days[..i], day) }
  claim start.could_leave(days.last()?.tree else start.tree, days.size)

  if days.last() is some(day) {
    earlier = days[..days.size - 1]
    fair_days_could_leave(start, earlier)
    alters_one(start, earlier.last()?.tree else start.tree, day.tree, day.job.place(), place_count)
  }
}

// A page that spent only what there was adds its round to the others, and leaves nothing owed.
pub proof fn stays_solvent(garden: Garden, album: [Autumn], autumn: Autumn) {
  require album.size < last_year
    and pays_its_way(requests.rounds(garden, album), album, autumn.spent.total())

  spec longer = album + [autumn]
  spec earlier = requests.rounds(garden, album)
  spec round = requests.round_of(garden, album, earlier, autumn)
  claim requests.rounds(garden, longer) == earlier + [round]
  claim favors.kept(requests.rounds(garden, longer), longer)
    == favors.kept(earlier, album) + round.filled - autumn.spent.total()
  claim pays_its_way(requests.rounds(garden, longer), longer, 0)

  requests.rounds_stand(garden, album, longer, album.size)
}

spec fn Start.altered_before(self, tree: Tree, end: Int) -> Int {
  require 0 <= end <= place_count

  range_list(0, end).count(place => @is_altered(tree, place))
}

proof fn alters_one(start: Start, before: Tree, after: Tree, site: Place, end: Int) {
  require 0 <= end <= place_count
  require every place in 0..place_count {
    place == site or not after.has(place) or after.branches[place] == before.branches[place]
  }

  claim start.altered_before(after, end) <= start.altered_before(before, end) + Int(site < end)

  if end > 0 { alters_one(start, before, after, site, end - 1) }
}

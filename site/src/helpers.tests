// Sample trees and games, and helpers that need no page. Those that do are in page_helpers.tests.
import random
import ./advice
import ./frame { Place }
import ./game { Game }
import ./garden { Garden }
import ./jobs { Job }
import ./offers
import ./tree { Tree }
import ./varieties { Variety }

// A plain tree with branches in these places, which have to be given from the trunk outward.
pub fn plain_tree(places: [Place]) -> Tree {
  var tree = Tree()
  for place in places { tree.sprout(place) }
  tree
}

pub fn places_of(tree: Tree) -> List<Place> { frame.places.filter(place => tree.has(place)) }

// The values that a tree is generated from.
pub data Patchwork { woods: List<(Variety, Variety?)>, cuts: List<Place>, ties: List<Place> }

// Each place gets the next of the woods, if that takes. Each tie goes on the first tip from its
// place onward, so that few are wasted.
pub fn Patchwork.tree(self) -> Tree {
  var tree = Tree()
  if @woods.is_empty() { return tree }
  for place in 1..frame.place_count {
    (twig, bridge) = @woods[place % @woods.size]
    tree.graft(place, twig, bridge) catch _ {
      if tree.has(frame.below(place)) { tree.sprout(place) }
    }
  }

  for place in @cuts {
    if place != frame.trunk { tree.cut(place) }
  }

  tips = places_of(tree).filter(place => place != frame.trunk and tree.is_tip(place))
  for place in @ties {
    if tips.first_where(tip => tip >= place) is some(tip) { tree.set_tied(tip, true) }
  }

  tree
}

// Plays a game by following advice, and stops in this year's autumn if it hasn't ended by then.
// Unless it's thorough, it takes only the neighbor's obvious jobs.
pub fn advised_game(seed: u32, years: Int, is_thorough: Bool = false) -> Game {
  var game = Game(Garden { seed })
  while not game.is_over() and game.album.size < years {
    game.begin_winter()
    loop {
      suggestion = if is_thorough { advice.suggest(game) } else { advice.best_obvious_job(game) }
      expect game.work(suggestion else break)
    }

    game.ripen()
  }

  game
}

// The winter that follows some years of taking the neighbor's obvious jobs.
pub fn winter_after_advice(seed: u32, years: Int) -> Game {
  var game = advised_game(seed, years)
  game.begin_winter()
  game
}

// The winter after some years of grafting twigs on tips at random, which leaves many starving.
pub fn careless_game(seed: u32, years: Int) -> Game {
  var game = Game(Garden { seed }), dice = random.new(seed)
  for _ in 0..years {
    while game.days_left() > 0 {
      grafts = possible_jobs(game)
        .filter(job => { job is :graft(place, _, _) and game.tree().is_tip(place) })

      if grafts.is_empty() { break }
      expect game.work(grafts[dice.below(grafts.size)])
    }

    play_year(edit game, [])
  }

  game
}

// Every job but a splice that can be done now, with the best join for each graft.
pub fn possible_jobs(game: Game) -> List<Job> {
  twigs = game.twigs()
  var found = List<Job>()
  for place in 0..frame.place_count {
    found.extend([Job.prune(place), :tie(place), :untie(place)])
    found.extend(twigs.filter_map(twig => offers.best_graft(game, place, twig)))
  }

  found.filter(job => game.try_out(job) is not none)
}

// Those of the grafts that can also keep their branches.
pub fn possible_splices(game: Game) -> List<Job> {
  possible_jobs(game)
    .filter_map(job => {
      :graft(place, twig, bridge) = job else return none
      Job.splice(place, twig, bridge)
    })
    .filter(job => game.try_out(job) is not none)
}

// The places of the branches that are gone once the summer has really been played.
pub fn taken_by_summer(game: Game) -> List<Place> {
  var played = copy game
  played.ripen()
  places_of(game.tree()).filter(place => not played.tree().has(place))
}

// Does these jobs, lets the tree grow, and goes on to the next winter.
pub fn play_year(edit game: Game, jobs: [Job]) {
  for job in jobs { expect game.work(job) }
  game.ripen()
  game.begin_winter()
}

// It brings Lamplighter, Satchel and Ladybird, and the next brings Thunderhead and Moonglass.
pub fn first_winter() -> Game { Game(Garden { seed: 1 }) }

// The second winter, after a Ladybird was grafted in the first. At A1 or A12 it starved.
pub fn lean_ladybird(place: Place) -> Game {
  var game = first_winter()
  play_year(edit game, [:graft(place, :ladybird, none)])
  game
}

// The second winter, with the first's twigs in high places: Ladybird at A2, Satchel at B21 and
// Lamplighter at B12.
pub fn well_fed_winter() -> Game {
  var game = first_winter()
  play_year(edit game, [
    :graft(5, :ladybird, none), :graft(16, :satchel, none), :graft(15, :lamplighter, none),
  ])
  game
}

// Ladybird is at A12, Satchel at B21 and Lamplighter at C11.
pub fn second_winter() -> Game {
  var game = first_winter()
  play_year(edit game, [
    :graft(11, :ladybird, none), :graft(16, :satchel, none), :graft(18, :lamplighter, none),
  ])
  game
}

// Pruning A11 and C12 filled both of the second winter's requests.
pub fn third_winter() -> Game {
  var game = second_winter()
  play_year(edit game, [:prune(10), :prune(19)])
  game
}

// Each winter's jobs in a game that's one job short of a win, and that job keeps a fork's branches.
const near_win: List<List<Job>> = [
  [:graft(5, :lamplighter, none), :graft(9, :satchel, none), :graft(16, :ladybird, none), :tie(17)],
  [:graft(11, :thunderhead, none), :graft(17, :moonglass, :satchel), :tie(16)],
  [
    :graft(14, :harlequin, none), :graft(32, :hoarfrost, :satchel),
    :graft(33, :moonglass, :satchel),
  ],
  [:graft(8, :dormouse, none), :graft(33, :rosewater, :harlequin), :graft(5, :lamplighter, none)],
  [
    :graft(12, :bellringer, none), :graft(20, :foxcoat, none), :graft(25, :inkwell, :harlequin),
    :tie(24),
  ],
  [:prune(10)],
]

// That game in one of its six winters, with the winter's jobs done.
pub fn near_win_in(year: Int) -> Game {
  var game = first_winter()
  for jobs in near_win[..year - 1] { play_year(edit game, jobs) }
  for job in near_win[year - 1] { expect game.work(job) }
  game
}

// This was saved before there were requests, after six years of following advice with seed 7.
pub const seventh_winter: Str = embed "golden/seventh_winter.json"

// A branch in every place, and the longest names on all 24 tips.
pub fn fullest_tree() -> Tree {
  var tree = Tree()
  for place in 1..frame.fork_count { tree.sprout(place) }
  for place in frame.fork_count..frame.place_count {
    tree.graft(place, [Variety.thunderhead, :lamplighter][place % 2], none) catch _ { never }
  }

  tree
}

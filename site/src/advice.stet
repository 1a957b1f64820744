// What to do next, as a neighbor who looks only one job ahead would see it.
import ./frame { Place, place_count }
import ./game { Game }
import ./harvest { Summer }
import ./jobs { Job }
import ./joins
import ./varieties { Variety, twelve }

// The ways to graft a twig in a place, best join first. A none is the way without a bridge.
pub fn ways_to_graft(game: Game, place: Place, twig: Variety) -> List<Variety?> {
  stock = game.tree().stock(place) else return []
  var ways: List<Variety?> = [none]
  for piece in game.bridges() {
    if piece != stock and piece != twig { ways.push(piece) }
  }

  ways.retain(bridge => Job.graft(place, twig, bridge).done_to(game.tree()) is not none)
  ways.sort_by(bridge => (bridge is not none, -joins.quality(stock, bridge, twig)))
  ways
}

// A graft in this place with the best of those joins, if there's any.
pub fn best_graft(game: Game, place: Place, twig: Variety) -> Job? {
  :graft(place, twig, try ways_to_graft(game, place, twig).first())
}

fn candidates(game: Game) -> List<Job> {
  tree = game.tree()
  twigs = game.twigs()
  var found = List<Job>()
  for place in 0..place_count {
    if not jobs.is_site(tree, place) { continue }
    found.extend([Job.prune(place), :tie(place), :untie(place)])
    found.extend(twigs.filter_map(twig => best_graft(game, place, twig)))
  }

  found
}

// A variety is worth something for being on the tree, and most once it bears. In between, the
// hungrier it is, the more each unit of sap counts.
fn worth_of(summer: Summer, variety: Variety) -> Int {
  best = summer.best(variety) else return 0
  short = Int(variety.thirst) - best.sap
  if short <= 0 { return 200 }
  170 - 100 * short.pow(2) / Int(variety.thirst).pow(2) - 30 * short / variety.thirst
}

// Tips count too, or whole limbs would be sawn off for the sake of one good year.
fn worth(summer: Summer) -> Int {
  50 * min(summer.crops.size, twelve.size) + twelve.sum(variety => worth_of(summer, variety))
}

// The page offers every job that can be done, so long as any bridge is of a third variety.
spec fn is_offered(game: Game, job: Job) -> Bool {
  if job is :graft(place, twig, some(piece)) | :splice(place, twig, some(piece)) {
    if piece == twig or piece == game.tree().stock(place) { return false }
  }

  game.try_out(job) is not none
}

// What a job adds to the worth of this year's harvest. One that can't be done adds nothing.
spec fn gain(game: Game, job: Job) -> Int {
  tree = game.try_out(job) else return 0
  worth(game.forecast(tree)) - worth(game.forecast(game.tree()))
}

// The job that does most for this year's harvest, or none if no job would help.
pub fn suggest(game: Game) -> Job? {
  claim match result {
    some(job) => is_offered(game, job) and gain(game, job) > 0
    none => every job: Job { not is_offered(game, job) or gain(game, job) <= 0 }
  }

  var best: Job? = none
  var best_worth = worth(game.forecast(game.tree()))
  for job in candidates(game) {
    tree = game.try_out(job) else continue
    job_worth = worth(game.forecast(tree))
    if job_worth > best_worth { (best, best_worth) = (job, job_worth) }
  }

  best
}

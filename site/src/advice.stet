// What to do next, as a neighbor who looks only one job ahead would see it.
import ./frame { Place, place_count }
import ./game { Game }
import ./harvest { Summer }
import ./jobs { Job }
import ./offers { best_graft, has_odd_bridge, is_offered, ways_to_graft }
import ./varieties { Variety, twelve }

// The obvious jobs have only the best join for each graft, and keep no fork's branches.
type Scope = obvious | all

fn grafts_to_weigh(game: Game, place: Place, twig: Variety, scope: Scope) -> List<Job> {
  claim every job in result { not has_odd_bridge(game, job) }
  claim every job: Job {
    if scope == :all and is_offered(game, job) and job.place() == place and job.twig() == twig {
      result.has(job)
    }
  }

  if scope == :obvious {
    return if best_graft(game, place, twig) is some(job) { [job] } else { [] }
  }

  // A graft that can keep a fork's branches could also take them off.
  prove every bridge: Variety? {
    if is_offered(game, :splice(place, twig, bridge)) {
      is_offered(game, :graft(place, twig, bridge))
    }
  }

  ways = ways_to_graft(game, place, twig)
  grafts = ways.map(bridge => Job.graft(place, twig, bridge))
  splices = ways.map(bridge => Job.splice(place, twig, bridge))
  prove every bridge in ways {
    grafts.has(:graft(place, twig, bridge)) and splices.has(:splice(place, twig, bridge))
  }

  prove every job: Job {
    if is_offered(game, job)
        and job.as_graft() is some(graft)
        and graft.place == place
        and graft.twig == twig {
      is_offered(game, :graft(place, twig, graft.bridge))
        and ways.has(graft.bridge)
        and (grafts.has(job) or splices.has(job))
    }
  }

  grafts + splices
}

fn jobs_to_weigh(game: Game, scope: Scope) -> List<Job> {
  claim every job in result { not has_odd_bridge(game, job) }
  claim every job: Job {
    if scope == :all and is_offered(game, job) { result.has(job) }
  }

  tree = game.tree()
  twigs = game.twigs()
  var found = List<Job>()
  for place in 0..place_count {
    invariant every job in found { not has_odd_bridge(game, job) }
    invariant every job: Job {
      if scope == :all and is_offered(game, job) and job.place() < place { found.has(job) }
    }

    if not jobs.is_site(tree, place) { continue }
    grafts = twigs.flat_map(twig => grafts_to_weigh(game, place, twig, scope))
    prove every job: Job {
      if scope == :all
          and is_offered(game, job)
          and job.place() == place
          and job.twig() is some(twig) {
        twigs.has(twig) and grafts_to_weigh(game, place, twig, scope).has(job) and grafts.has(job)
      }
    }

    found.extend([Job.prune(place), :tie(place), :untie(place)])
    found.extend(grafts)
  }

  found
}

// A variety is worth something for being on the tree, and most once it bears. In between, the
// hungrier it is, the more each unit of sap counts.
fn worth_of(summer: Summer, variety: Variety) -> Int {
  best = summer.best(variety) else return 0
  short = Int(variety.thirst) - best.sap
  if short <= 0 { return 200 }
  170 - 100 * short.pow(2) / Int(variety.thirst).pow(2) - 30 * short / variety.thirst
}

// Tips count too, or whole limbs would be sawn off for the sake of one good year.
fn worth(summer: Summer) -> Int {
  50 * min(summer.crops.size, twelve.size) + twelve.sum(variety => worth_of(summer, variety))
}

// What a job adds to the worth of this year's harvest. One that can't be done adds nothing.
spec fn gain(game: Game, job: Job) -> Int {
  tree = game.try_out(job) else return 0
  worth(game.forecast(tree)) - worth(game.forecast(game.tree()))
}

// The first of these jobs that does most for this year's harvest, or none if none would help.
fn best_of(game: Game, candidates: [Job]) -> Job? {
  claim match result {
    some(job) => candidates.has(job)
      and gain(game, job) > 0
      and every other in candidates { gain(game, other) <= gain(game, job) }
    none => every other in candidates { gain(game, other) <= 0 }
  }

  var best: Job? = none
  var best_worth = worth(game.forecast(game.tree()))
  spec as_it_is = best_worth
  for at, job in candidates {
    invariant if best is some(it) { candidates.has(it) and gain(game, it) > 0 }
    invariant best_worth == as_it_is + if best is some(it) { gain(game, it) } else { 0 }
    invariant every other in candidates[..at] { as_it_is + gain(game, other) <= best_worth }

    tree = game.try_out(job) else continue
    job_worth = worth(game.forecast(tree))
    if job_worth > best_worth { (best, best_worth) = (job, job_worth) }
  }

  best
}

// The obvious job that does most, if any would help.
pub fn best_obvious_job(game: Game) -> Job? { best_of(game, jobs_to_weigh(game, :obvious)) }

// The neighbor weighs the other bridges, and keeping a fork's branches, only if nothing obvious
// would help.
pub fn suggest(game: Game) -> Job? {
  claim match result {
    some(job) => is_offered(game, job) and gain(game, job) > 0
    none => every job: Job { not is_offered(game, job) or gain(game, job) <= 0 }
  }

  claim if best_obvious_job(game) is some(obvious) {
    result == obvious
  } else if result is some(best) {
    every job: Job {
      not is_offered(game, job) or gain(game, job) <= gain(game, best)
    }
  }

  if best_obvious_job(game) is some(job) { return job }
  best_of(game, jobs_to_weigh(game, :all))
}

// What a job would do to each variety, going by its best-fed tip, and which tips it would doom or
// save, and which requests it would fill or spoil.
import ./frame { Place }
import ./growth
import ./harvest { Crop, Summer }
import ./jobs { Job }
import ./requests { Request }
import ./varieties { Variety, twelve }

// `before` and `after` are the variety's best-fed tip, if it has any.
pub data Change { key variety: Variety, before: Crop?, after: Crop? }

// The gravest news comes first.
pub table Verdict | label: Str {
  lost            | "loses its last tip"
  only_withering  | "is left with only withering tips"
  doomed          | "will wither"
  stops_bearing   | "stops bearing"
  saved           | "is saved"
  starts_bearing  | "will bear"
  starts_starving | "will starve"
  goes_hungry     | "won't bear yet"
  same            | ""
}

fn bears(crop: Crop?) -> Bool { crop?.health() == :fruiting }

pub fn Change.verdict(self) -> Verdict {
  after = @after else return :lost
  if bears(@before) != bears(after) {
    return if bears(after) { :starts_bearing } else { :stops_bearing }
  }

  if after.health() == :starving and @before?.health() != :starving { return :starts_starving }
  if @before is none { :goes_hungry } else { :same }
}

pub fn Change.gain(self) -> Int { (@after?.sap else 0) - (@before?.sap else 0) }

pub fn between(before: Summer, after: Summer) -> List<Change> {
  twelve
    .map(variety => Change { variety, before: before.best(variety), after: after.best(variety) })
    .filter(change => change.before?.sap != change.after?.sap)
}

// A line of a plan. `tip` is the one that it's about, if there's one, as the job would leave it.
pub data Line { verdict: Verdict, variety: Variety, tip: Crop? }

pub fn Line.place(self) -> Place? { @tip?.place }

// Only a line about life or death says which tip it means.
pub fn Line.named_place(self) -> Place? {
  if @verdict is :doomed | :saved { @place() } else { none }
}

// What a job does to the life of one of the twelve's branches, going by what the next winter finds.
// A branch that's cut off or grafted over is neither doomed nor saved.
spec fn fate(job: Job, before: Summer, after: Summer, place: Place) -> Verdict? {
  is_grafted_over = job is :graft(site, _, _) and site == place
  if is_grafted_over or not after.tree.has(place) or after.tree.wood(place) == :plain {
    return none
  }

  match (growth.grown(before, place), growth.grown(after, place)) {
    (some(_), none) => :doomed
    (none, some(_)) => :saved
    else => none
  }
}

fn fate_line(job: Job, before: Summer, after: Summer, tip: Crop) -> Line? {
  claim if job.done_to(before.tree) == after.tree and after.tree.wood(tip.place) == tip.variety {
    result == fate(job, before, after, tip.place)
      .map(verdict => Line { verdict, variety: tip.variety, tip })
  }

  if tip.variety == :plain or (job is :graft(site, _, _) and site == tip.place) { return none }
  withers = growth.will_wither(after, tip.place)
  if withers == growth.will_wither(before, tip.place) { return none }
  Line { verdict: if withers { :doomed } else { :saved }, variety: tip.variety, tip }
}

// Says that the next winter finds one of this variety's tips.
spec fn survives(summer: Summer, variety: Variety) -> Bool {
  any tip in summer.crops {
    tip.variety == variety and growth.grown(summer, tip.place) is not none
  }
}

spec fn dies_out(before: Summer, after: Summer, variety: Variety) -> Bool {
  survives(before, variety) and not survives(after, variety)
}

spec fn Line.warns_of(self, variety: Variety) -> Bool {
  @variety == variety and @verdict is :lost | :only_withering
}

// A warning is no false alarm, and a variety that dies out isn't said merely to starve.
spec fn Line.is_honest(self, before: Summer, after: Summer) -> Bool {
  has_tips = after.best(@variety) is not none
  match @verdict {
    :lost => not has_tips
    :only_withering => has_tips and dies_out(before, after, @variety)
    :starts_starving => not dies_out(before, after, @variety)
    else => true
  }
}

fn has_living_tip(summer: Summer, variety: Variety) -> Bool {
  claim result == survives(summer, variety)

  summer.crops.any(tip => tip.variety == variety and not growth.will_wither(summer, tip.place))
}

// The lines that are about a variety as a whole.
fn variety_lines(before: Summer, after: Summer) -> List<Line> {
  claim every variety in twelve {
    if dies_out(before, after, variety) {
      any line in result { line.warns_of(variety) }
    }
  }

  claim every line in result {
    line.is_honest(before, after) and line.verdict is not :doomed | :saved
  }

  withering = twelve.filter(variety => {
    has_living_tip(before, variety)
      and not has_living_tip(after, variety)
      and after.best(variety) is not none
  })

  warnings = withering.map(variety => Line { verdict: :only_withering, variety, tip: none })
  news = between(before, after)
    .map(change => Line { verdict: change.verdict(), variety: change.variety, tip: change.after })
    .filter(line => match line.verdict {
      :same => false
      :starts_starving => not withering.has(line.variety)
      else => true
    })

  prove every variety in twelve {
    if dies_out(before, after, variety) and after.best(variety) is none {
      between(before, after).has(Change { variety, before: before.best(variety), after: none })
        and news.has(Line { verdict: :lost, variety, tip: none })
    }
  }

  prove every variety in twelve {
    if dies_out(before, after, variety) and after.best(variety) is not none {
      withering.has(variety) and warnings.has(Line { verdict: :only_withering, variety, tip: none })
    }
  }

  prove every change in between(before, after) { change.after == after.best(change.variety) }
  prove every line in news { line.tip == after.best(line.variety) }
  prove every line in news { (line.verdict == :lost) == (line.tip is none) }
  prove every line in news { line.verdict is not :doomed | :saved | :only_withering }
  prove every line in news { twelve.has(line.variety) }

  warnings + news
}

// `after` is the summer with the job done, and `before` the one without it.
pub fn lines(job: Job, before: Summer, after: Summer) -> List<Line> {
  // Every tip that the job would doom or save is named, and no other is called doomed or saved.
  spec is_planned = job.done_to(before.tree) == after.tree
  claim if is_planned {
    every place: Place {
      if fate(job, before, after, place) is some(verdict) {
        any line in result { line.verdict == verdict and line.place() == place }
      }
    }
  }

  claim every line in result {
    if is_planned and line.verdict is :doomed | :saved {
      line.tip is some(tip)
        and fate(job, before, after, tip.place) == line.verdict
        and after.crops.has(tip)
        and tip.variety == line.variety
    }
  }

  // A death that the job causes is never passed off as a lean summer.
  claim every line in result {
    if is_planned and line.verdict == :starts_starving and line.tip is some(tip) {
      fate(job, before, after, tip.place) != :doomed
    }
  }

  // No job costs one of the twelve its last living tip without saying so.
  claim every variety in twelve {
    if dies_out(before, after, variety) {
      any line in result { line.warns_of(variety) }
    }
  }

  claim every line in result { line.is_honest(before, after) }

  fates = after.crops.filter_map(tip => fate_line(job, before, after, tip))
  prove if is_planned {
    every place: Place {
      if fate(job, before, after, place) is some(verdict) {
        after.crop_at(place) is some(tip)
          and after.crops.has(tip)
          and fates.has(Line { verdict, variety: tip.variety, tip })
      }
    }
  }

  news = variety_lines(before, after).filter(line => {
    line.verdict != :starts_starving
      or not fates.any(it => it.verdict == :doomed and it.place() == line.place())
  })

  prove every line in fates { line.verdict is :doomed | :saved }
  prove every line in news { line.verdict is not :doomed | :saved }
  prove every variety in twelve {
    if dies_out(before, after, variety) {
      any line in news { line.warns_of(variety) }
    }
  }

  prove every line in fates { (fates + news).has(line) }
  prove every line in news { (fates + news).has(line) }
  prove every line in fates + news { fates.has(line) or news.has(line) }
  (fates + news).sorted_by(line => Int(line.verdict))
}

// The requests that are filled in one of these summers and not in the other.
pub fn swayed(requests: [Request], before: Summer, after: Summer) -> List<Request> {
  claim every request: Request {
    (was, will_be) = (before.apples(request.variety), after.apples(request.variety))
    result.has(request)
      == (requests.has(request)
        and (was < request.wanted <= will_be or will_be < request.wanted <= was))
  }

  requests.filter(request => request.is_filled_by(before) != request.is_filled_by(after))
}

fn verdict_of(before: Size?, after: Size?) -> Verdict {
  Change {
    variety: :moonglass,
    before: before.map(sap => Crop { place: 1, variety: :moonglass, sap }),
    after: after.map(sap => Crop { place: 1, variety: :moonglass, sap }),
  }.verdict()
}

test "a verdict goes by the ten units that a Moonglass takes" {
  expect verdict_of(3, none) == :lost and verdict_of(10, 9) == :stops_bearing
  expect verdict_of(9, 10) == :starts_bearing and verdict_of(none, 10) == :starts_bearing
  expect verdict_of(5, 4) == :starts_starving and verdict_of(none, 4) == :starts_starving
  expect verdict_of(none, 5) == :goes_hungry
  expect verdict_of(5, 9) == :same and verdict_of(10, 25) == :same and verdict_of(4, 3) == :same
}

// What a plan says that its job would do. `effects` decides which lines it gets about the tips, and
// `swayed` which about the requests.
import ./frame { Place }
import ./growth
import ./harvest { Crop, Health, Summer }
import ./jobs { Job }
import ./requests { Request }
import ./varieties { Variety, twelve }

// What a line of a plan says. The gravest news comes first.
pub table Verdict | label: Str {
  lost            | "loses its last tip"
  only_withering  | "is left with only withering tips"
  doomed          | "will wither"
  stops_bearing   | "stops bearing"
  saved           | "is saved"
  starts_bearing  | "will bear"
  starts_starving | "will starve"
  goes_hungry     | "won't bear yet"
}

// A line of a plan. `tip` is the one that it's about, if there's one, as the job would leave it.
pub data Line { verdict: Verdict, variety: Variety, tip: Crop? }

pub fn Line.place(self) -> Place? { @tip?.place }

// Only a line about life or death says which tip it means.
pub fn Line.named_place(self) -> Place? {
  if @verdict is :doomed | :saved { @place() } else { none }
}

// A variety's best-fed tip without the job and with it, if it has any.
pub data Change { key variety: Variety, before: Crop?, after: Crop? }

pub fn Change.gain(self) -> Int { (@after?.sap else 0) - (@before?.sap else 0) }

// Those of the twelve whose best-fed tip would gain or lose sap.
fn between(before: Summer, after: Summer) -> List<Change> {
  twelve
    .map(variety => Change { variety, before: before.best(variety), after: after.best(variety) })
    .filter(change => change.before?.sap != change.after?.sap)
}

// How far a change goes. A slight one gets no line of its own.
type Shift = gone | out_of_fruit | into_fruit | into_starving | arrives_hungry | slight

table shift_of(before: Health?, after: Health?) -> Shift {
  _         | none      => :gone
  :fruiting | :fruiting => :slight
  :fruiting | _         => :out_of_fruit
  _         | :fruiting => :into_fruit
  :starving | :starving => :slight
  _         | :starving => :into_starving
  none      | :hungry   => :arrives_hungry
  _         | :hungry   => :slight
}

fn Change.shift(self) -> Shift { shift_of(@before?.health(), @after?.health()) }

// What a job does to the life of one of the twelve's branches, going by what the next winter finds.
// A branch that's cut off or grafted over is neither doomed nor saved.
spec fn fate(job: Job, before: Summer, after: Summer, place: Place) -> Verdict? {
  is_grafted_over = job is :graft(site, _, _) and site == place
  if is_grafted_over or not after.tree.has(place) or after.tree.wood(place) == :plain {
    return none
  }

  match (growth.grown(before, place), growth.grown(after, place)) {
    (some(_), none) => :doomed
    (none, some(_)) => :saved
    else => none
  }
}

fn fate_line(job: Job, before: Summer, after: Summer, tip: Crop) -> Line? {
  claim if job.done_to(before.tree) == after.tree and after.tree.wood(tip.place) == tip.variety {
    result == fate(job, before, after, tip.place)
      .map(verdict => Line { verdict, variety: tip.variety, tip })
  }

  if tip.variety == :plain or (job is :graft(site, _, _) and site == tip.place) { return none }
  withers = growth.will_wither(after, tip.place)
  if withers == growth.will_wither(before, tip.place) { return none }
  Line { verdict: if withers { :doomed } else { :saved }, variety: tip.variety, tip }
}

// Says that the next winter finds one of this variety's tips.
spec fn survives(summer: Summer, variety: Variety) -> Bool {
  any tip in summer.crops {
    tip.variety == variety and growth.grown(summer, tip.place) is not none
  }
}

spec fn dies_out(before: Summer, after: Summer, variety: Variety) -> Bool {
  survives(before, variety) and not survives(after, variety)
}

spec fn Line.warns_of(self, variety: Variety) -> Bool {
  @variety == variety and @verdict is :lost | :only_withering
}

// A warning is no false alarm, and a variety that dies out isn't said merely to starve.
spec fn Line.is_honest(self, before: Summer, after: Summer) -> Bool {
  has_tips = after.best(@variety) is not none
  match @verdict {
    :lost => not has_tips
    :only_withering => has_tips and dies_out(before, after, @variety)
    :starts_starving => not dies_out(before, after, @variety)
    else => true
  }
}

fn has_living_tip(summer: Summer, variety: Variety) -> Bool {
  claim result == survives(summer, variety)

  summer.crops.any(tip => tip.variety == variety and not growth.will_wither(summer, tip.place))
}

fn is_left_withering(before: Summer, after: Summer, variety: Variety) -> Bool {
  has_living_tip(before, variety)
    and not has_living_tip(after, variety)
    and after.best(variety) is not none
}

// A tip that `is_dying` isn't said to starve, which would pass a death off as a lean summer.
fn Change.line(self, is_dying: Bool) -> Line? {
  verdict: Verdict = match @shift() {
    :gone => :lost
    :out_of_fruit => :stops_bearing
    :into_fruit => :starts_bearing
    :into_starving if not is_dying => :starts_starving
    :arrives_hungry => :goes_hungry
    :into_starving | :slight => return none
  }

  Line { verdict, variety: @variety, tip: @after }
}

// All that a plan says about the tips.
pub data Effects {
  lines: List<Line>,
  slight: List<Change>,
  is_sap_same: Bool,  // None of the twelve would gain or lose sap at its best-fed tip.
}

// A plan gets a line for each tip that its job would doom or save, for each variety that it would
// leave with only withering tips, and for each whose best-fed tip it would change more than
// slightly. `after` is the summer with the job done, and `before` the one without it.
pub fn effects(job: Job, before: Summer, after: Summer) -> Effects {
  // Every tip that the job would doom or save is named, and no other is called doomed or saved.
  spec is_planned = job.done_to(before.tree) == after.tree
  claim if is_planned {
    every place: Place {
      if fate(job, before, after, place) is some(verdict) {
        any line in result.lines { line.verdict == verdict and line.place() == place }
      }
    }
  }

  claim every line in result.lines {
    if is_planned and line.verdict is :doomed | :saved {
      line.tip is some(tip)
        and fate(job, before, after, tip.place) == line.verdict
        and after.crops.has(tip)
        and tip.variety == line.variety
    }
  }

  // A death that the job causes is never passed off as a lean summer.
  claim every line in result.lines {
    if is_planned and line.verdict == :starts_starving and line.tip is some(tip) {
      fate(job, before, after, tip.place) != :doomed
    }
  }

  // No job costs one of the twelve its last living tip without saying so.
  claim every variety in twelve {
    if dies_out(before, after, variety) {
      any line in result.lines { line.warns_of(variety) }
    }
  }

  claim every line in result.lines { line.is_honest(before, after) }

  fates = after.crops.filter_map(tip => fate_line(job, before, after, tip))
  withering = twelve.filter(variety => is_left_withering(before, after, variety))
  warnings = withering.map(variety => Line { verdict: :only_withering, variety, tip: none })
  changes = between(before, after)
  news = changes.filter_map(change => {
    is_doomed = fates.any(line => line.verdict == :doomed and line.place() == change.after?.place)
    change.line(is_doomed or withering.has(change.variety))
  })

  // These steps show the prover which of the three lists has each line.
  prove if is_planned {
    every place: Place {
      if fate(job, before, after, place) is some(verdict) {
        after.crop_at(place) is some(tip)
          and after.crops.has(tip)
          and fates.has(Line { verdict, variety: tip.variety, tip })
      }
    }
  }

  prove every variety in twelve {
    if dies_out(before, after, variety) and after.best(variety) is none {
      changes.has(Change { variety, before: before.best(variety), after: none })
        and news.has(Line { verdict: :lost, variety, tip: none })
    }
  }

  prove every variety in twelve {
    if dies_out(before, after, variety) and after.best(variety) is not none {
      withering.has(variety) and warnings.has(Line { verdict: :only_withering, variety, tip: none })
    }
  }

  prove every line in fates { line.verdict is :doomed | :saved }
  prove every line in warnings {
    line.verdict == :only_withering and line.is_honest(before, after)
  }

  prove every change in changes {
    twelve.has(change.variety) and change.after == after.best(change.variety)
  }

  prove every line in news {
    twelve.has(line.variety) and line.tip == after.best(line.variety)
  }

  prove every line in news { (line.verdict == :lost) == (line.tip is none) }
  prove every line in news { line.verdict is not :doomed | :saved | :only_withering }
  prove every line in news {
    if line.verdict == :starts_starving {
      not withering.has(line.variety)
        and not fates.any(it => it.verdict == :doomed and it.place() == line.place())
    }
  }

  prove every line in news { line.is_honest(before, after) }
  prove every line in fates { (fates + warnings + news).has(line) }
  prove every line in warnings { (fates + warnings + news).has(line) }
  prove every line in news { (fates + warnings + news).has(line) }
  prove every line in fates + warnings + news {
    fates.has(line) or warnings.has(line) or news.has(line)
  }

  Effects {
    lines: (fates + warnings + news).sorted_by(line => Int(line.verdict)),
    slight: changes.filter(change => change.shift() == :slight),
    is_sap_same: changes.is_empty(),
  }
}

// The requests that are filled in one of these summers and not in the other.
pub fn swayed(requests: [Request], before: Summer, after: Summer) -> List<Request> {
  claim every request: Request {
    (was, will_be) = (before.apples(request.variety), after.apples(request.variety))
    result.has(request)
      == (requests.has(request)
        and (was < request.wanted <= will_be or will_be < request.wanted <= was))
  }

  requests.filter(request => request.is_filled_by(before) != request.is_filled_by(after))
}

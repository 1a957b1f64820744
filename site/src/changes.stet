// What a job would do to each variety, going by its best-fed tip.
import ./harvest { Crop, Summer }
import ./varieties { Variety, twelve }

// `before` and `after` are the variety's best-fed tip, if it has any.
pub data Change { key variety: Variety, before: Crop?, after: Crop? }

// The gravest news comes first.
pub table Verdict | label: Str {
  lost            | "loses its last tip"
  stops_bearing   | "stops bearing"
  starts_bearing  | "will bear"
  starts_starving | "will starve"
  goes_hungry     | "won't bear yet"
  same            | ""
}

fn bears(crop: Crop?) -> Bool { crop?.health() == :fruiting }

pub fn Change.verdict(self) -> Verdict {
  after = @after else return :lost
  if bears(@before) != bears(after) {
    return if bears(after) { :starts_bearing } else { :stops_bearing }
  }

  if after.health() == :starving and @before?.health() != :starving { return :starts_starving }
  if @before is none { :goes_hungry } else { :same }
}

pub fn Change.gain(self) -> Int { (@after?.sap else 0) - (@before?.sap else 0) }

pub fn between(before: Summer, after: Summer) -> List<Change> {
  twelve
    .map(variety => Change { variety, before: before.best(variety), after: after.best(variety) })
    .filter(change => change.before?.sap != change.after?.sap)
    .sorted_by(change => Int(change.verdict()))
}

fn verdict_of(before: Size?, after: Size?) -> Verdict {
  Change {
    variety: :moonglass,
    before: before.map(sap => Crop { place: 1, variety: :moonglass, sap }),
    after: after.map(sap => Crop { place: 1, variety: :moonglass, sap }),
  }.verdict()
}

test "a verdict goes by the ten units that a Moonglass takes" {
  expect verdict_of(3, none) == :lost and verdict_of(10, 9) == :stops_bearing
  expect verdict_of(9, 10) == :starts_bearing and verdict_of(none, 10) == :starts_bearing
  expect verdict_of(5, 4) == :starts_starving and verdict_of(none, 4) == :starts_starving
  expect verdict_of(none, 5) == :goes_hungry
  expect verdict_of(5, 9) == :same and verdict_of(10, 25) == :same and verdict_of(4, 3) == :same
}

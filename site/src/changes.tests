fn moonglass_change(before: Size?, after: Size?) -> Change {
  Change {
    variety: :moonglass,
    before: before.map(sap => Crop { place: 1, variety: :moonglass, sap }),
    after: after.map(sap => Crop { place: 1, variety: :moonglass, sap }),
  }
}

fn verdict_of(before: Size?, after: Size?) -> Verdict? {
  moonglass_change(before, after).line(false)?.verdict
}

test "a verdict goes by the ten units that a Moonglass takes" {
  expect verdict_of(3, none) == :lost and verdict_of(10, 9) == :stops_bearing
  expect verdict_of(9, 10) == :starts_bearing and verdict_of(none, 10) == :starts_bearing
  expect verdict_of(5, 4) == :starts_starving and verdict_of(none, 4) == :starts_starving
  expect verdict_of(none, 5) == :goes_hungry
  expect verdict_of(10, 4) == :stops_bearing
  for (before, after) in [(5, 9), (10, 25), (4, 3), (4, 5)] {
    expect verdict_of(before, after) is none and moonglass_change(before, after).shift() == :slight
  }
}

test "a dying tip isn't said to starve, but is said to stop bearing" {
  expect moonglass_change(5, 4).line(true) is none
  expect moonglass_change(5, 4).shift() != :slight
  expect moonglass_change(10, 4).line(true)?.verdict == :stops_bearing
}

// Which woods knit together, and how well.
import ./varieties { Family, Variety }

pub type Percent = Int where 0 <= it <= 100

pub table Join | label: Str | quality: Percent {
  seamless     | "seamless" | 100
  sound        | "sound"    | 90
  fair         | "fair"     | 80
  refused      | "refused"  | 0
}

table are_next(a: Family, b: Family) -> Bool {
  :codlin   | :russet or :pippin   => true
  :pippin   | :codlin or :pearmain => true
  :pearmain | :pippin or :glass    => true
  :glass    | :pearmain or :russet => true
  :russet   | :glass or :codlin    => true
  _         | _                    => false
}

pub fn are_kin(a: Family, b: Family) -> Bool { a == b or are_next(a, b) }

pub fn join(below: Variety, above: Variety) -> Join {
  if below == above { return :seamless }
  if below.family == above.family { return :sound }
  if are_next(below.family, above.family) { :fair } else { :refused }
}

pub fn are_compatible(below: Variety, above: Variety) -> Bool {
  // The table above is the ring that the page draws: one step round it, in either direction.
  spec steps = (Int(below.family) - Int(above.family)).abs()
  claim result == (steps <= 1 or steps == Family.all.size - 1)
  claim result == are_kin(below.family, above.family)

  join(below, above) != :refused
}

// A bridge is a short piece of a third variety, which sits between the stock and the twig. With
// one, the stock and the twig don't touch.
pub fn takes(stock: Variety, bridge: Variety?, twig: Variety) -> Bool {
  match bridge {
    none => are_compatible(stock, twig)
    some(piece) => are_compatible(stock, piece) and are_compatible(piece, twig)
  }
}

spec fn percent_kept(below: Variety, above: Variety) -> Int {
  if not are_compatible(below, above) { return 0 }
  if below.family != above.family { 80 } else if below != above { 90 } else { 100 }
}

// How much of its pull a twig keeps through its one join, or its two.
pub fn quality(stock: Variety, bridge: Variety?, twig: Variety) -> Percent {
  claim (result > 0) == takes(stock, bridge, twig)
  claim result == match bridge {
    none => percent_kept(stock, twig)
    some(piece) => percent_kept(stock, piece) * percent_kept(piece, twig) / 100
  }

  match bridge {
    none => join(stock, twig).quality
    some(piece) => join(stock, piece).quality * join(piece, twig).quality / 100
  }
}

// No twig is hopeless: whatever the stock, some bridge makes it take.
claim every stock: Variety {
  every twig: Variety {
    any piece: Variety { takes(stock, piece, twig) }
  }
}

test "the pearmains and the glasses need a bridge to grow on the plain tree" {
  expect Variety.all.filter(twig => not takes(:plain, none, twig))
    == [:inkwell, :rosewater, :hoarfrost, :moonglass]
  expect takes(:plain, :satchel, :moonglass) and not takes(:plain, :harlequin, :moonglass)
}

test "a bridge that the stock refuses is no help" {
  expect not takes(:plain, :hoarfrost, :moonglass)
  expect not takes(:plain, :moonglass, :satchel)
}

test "each join costs some pull" {
  expect quality(:plain, none, :plain) == 100
  expect quality(:plain, none, :bellringer) == 90
  expect quality(:plain, none, :satchel) == 80
  expect quality(:plain, :satchel, :moonglass) == 64
}

// The places where a branch can grow. The trunk forks into three limbs, and everything after that
// forks in two, three more times. Places are numbered from the trunk outward, and from left to
// right.

pub const place_count = 46

// The places from this one on are at the edge of the crown, and nothing grows from them.
pub const fork_count = 22

pub type Place = Int where 0 <= it < place_count
pub type Fork = Int where 0 <= it < fork_count

pub const trunk: Place = 0
pub const places: List<Place> = List.filled_by(place_count, place => place)

// The place that this one grows from. The trunk is given as its own.
pub fn below(place: Place) -> Fork {
  if place <= 3 { trunk } else { (place - 2) / 2 }
}

// The places that grow from a fork are those from `first_above` up to, but not including,
// `end_above`.
pub fn first_above(fork: Fork) -> Place {
  if fork == trunk { 1 } else { 2 * fork + 2 }
}

pub fn end_above(fork: Fork) -> Int { 2 * fork + 4 }

// Those above the trunk are the three limbs.
pub fn places_above(fork: Fork) -> List<Place> { places[first_above(fork)..end_above(fork)].list() }

claim every fork: Fork {
  every place in 1..place_count {
    (below(place) == fork) == (first_above(fork) <= place < end_above(fork))
  }
}

// Whether `place` grows from `base`, directly or by way of other branches.
pub fn carries(base: Place, place: Place) -> Bool {
  parent = below(place)
  grandparent = below(parent)
  place != trunk
    and (base == trunk or base == parent or base == grandparent or base == below(grandparent))
}

// That's so however far up a place is: `carries` doesn't stop short of the crown.
pub proof fn carries_by_steps(base: Place, place: Place) {
  claim carries(base, place)
    == (place != trunk and (base == below(place) or carries(base, below(place))))
}

// Says that the places from `first` to `last` are all those at their depth that are on `base`.
pub spec fn is_run(base: Place, first: Place, last: Place) -> Bool {
  depth(first) == depth(last) and every place in 0..place_count {
    (first <= place <= last)
      == (depth(place) == depth(first) and (place == base or carries(base, place)))
  }
}

// Where each branch ends, as its distance to the right of the trunk and its distance above the
// ground. The rules and the drawing both read this, so a branch that looks higher pulls harder.
const ends: List<(Int, Int)> = [
  (0, 150),
  (-120, 245), (8, 305), (128, 238),
  (-245, 262), (-180, 362), (-62, 410), (68, 435), (198, 350), (250, 250),
  (-335, 222), (-338, 318), (-282, 405), (-208, 470), (-128, 488), (-45, 530),
  (52, 542), (140, 498), (228, 455), (295, 378), (345, 300), (338, 205),
  (-400, 165), (-430, 238), (-432, 312), (-400, 385), (-368, 448), (-322, 505),
  (-272, 540), (-222, 578), (-165, 592), (-108, 572), (-72, 632), (-15, 608),
  (38, 645), (98, 615), (150, 590), (205, 565), (258, 548), (308, 500),
  (358, 455), (392, 392), (425, 338), (435, 275), (425, 208), (392, 145),
]

pub fn end_of(place: Place) -> (Int, Int) { ends[place] }

pub type Height = Int where 1 <= it <= 12

// How high a branch climbs from its fork. A level one scores 5, and a drooping one less.
pub fn height(place: Place) -> Height {
  rise = end_of(place).1 - end_of(below(place)).1
  5 + rise.floor_div(25)
}

// How many forks there are between the ground and this branch.
pub table depth(place: Place) -> Int {
  0       => 0
  1..=3   => 1
  4..=9   => 2
  10..=21 => 3
  else    => 4
}

// The limbs are A, B and C. Each fork after that adds a 1 for its left branch or a 2 for its right.
pub fn name(place: Place) -> Text {
  if place <= 3 { ["trunk", "A", "B", "C"][place] } else { "{name(below(place))}{place % 2 + 1}" }
}

expect ends.size == place_count
expect [0, 1, 3, 4, 9, 11, 44].map(name) == ["trunk", "A", "C", "A1", "C2", "A12", "C221"]
expect places_above(trunk) == [1, 2, 3] and places_above(21) == [44, 45]
expect height(2) == 11 and height(4) == 5 and height(45) == 2

test "a branch carries just what is reached by climbing from it" (base: Place) {
  var reached: List<Int> = []
  for place in 1..place_count {
    if below(place) == base or reached.has(below(place)) { reached.push(place) }
  }

  for place in 0..place_count { expect carries(base, place) == reached.has(place) }
}

test "every branch can lose half its height and still pull" {
  for place in 0..place_count { expect height(place) >= 2 }
}

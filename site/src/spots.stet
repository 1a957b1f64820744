// The careful search, for signs and a phone's tags. Those are large or must point at one marker
// among many, so it weighs each string's path and each nearby marker as well as what the label
// would cover.
import ./areas { Area, crowding, distance, eyelet, page, square }
import ./clearance
import ./curves { Point }

// No marker is farther than this from its middle to its edge.
const reach = clearance.largest_marker / 2.0

// `fault` is 0 if nothing is in the way of the label or its string.
pub data Spot { area: Area, fault: Int }

// Small squares along a string, from the edge of its own marker to its label.
fn beads(knot: Point, area: Area) -> List<Area> {
  way = eyelet(knot, area).minus(knot)
  first = 1.42 * reach + 5.0
  count = ((way.length() - first) / 12.0).ceil().to_int_clamped(low: 0)
  List.filled_by(count, i => square(knot.plus(way.unit().times(first + 12.0 * F64(i))), 6.0))
}

// What other labels have to keep off.
pub fn footprint(knot: Point, area: Area) -> List<Area> { beads(knot, area) + [area.with_margin()] }

// A ring of places round a marker, starting on the side that's `facing`. All are on the page.
fn ring(knot: Point, facing: Point, size: Point, radius: F64) -> List<Area> {
  slack = Area { ..page, width: page.width - size.x, height: page.height - size.y }
  List.filled_by(24, i => {
    way = facing.turned(15.0 * F64((i + 1) / 2 * [1, -1][i % 2]))
    along = way.times(1.0 / way.x.abs().max_ignoring_nan(way.y.abs()))
    offset = Point(along.x * (radius + size.x / 2.0), along.y * (radius + size.y / 2.0))
    Area { center: eyelet(knot.plus(offset), slack), width: size.x, height: size.y }
  })
}

// The best spot is clear and close, and no nearer to any of the `rivals` than to its own knot.
pub fn best(knot: Point, facing: Point, size: Point, taken: [Area], rivals: [Point]) -> Spot {
  var found: Spot? = none, least = F64.max_value()
  for gap in [10.0, 28.0, 50.0, 80.0, 115.0, 160.0] {
    radius = reach + gap
    if least <= radius { break }
    range = Area { center: knot, width: 2.0 * (radius + size.x), height: 2.0 * (radius + size.y) }
    near = taken.filter(other => range.overlap(other) > 0.0)
    for area in ring(knot, facing, size, radius) {
      // A name that's covered does more harm than a string that passes behind something.
      covered = 4 * crowding(area, near)
      own = distance(knot, area)
      if F64(covered) + own >= least { continue }
      fault = covered + beads(knot, area).sum(bead => crowding(bead, near))
      cost = F64(fault) + own + 30.0 * F64(rivals.count(rival => distance(rival, area) < own))
      if cost < least { (found, least) = (Spot { area, fault }, cost) }
    }
  }

  found else panic("the first ring has a spot")
}

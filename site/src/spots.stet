// Finds a spot for a label right beside a branch's marker, where there's little room to spare.
import ./curves { Point }
import ./frame { place_count }
import ./growth
import ./harvest { Summer }
import ./jobs
import ./limbs { Limb }
import ./tags { Area, crowding, page, square }

// No marker is farther than this from its middle to its edge.
const reach = 25.0

// The winter's markers with their crosses, and those that a twig in the hand would add.
pub fn markers(branches: [Limb], summer: Summer) -> List<Area> {
  buds =
    List.filled_by(place_count, place => place).filter(place => jobs.is_bud(summer.tree, place))
  branches.map(limb => {
    square(limb.curve.end, if growth.will_wither(summer, limb.place) { 64.0 } else { 2.0 * reach })
  }) + buds.map(place => square(limbs.end_point(place), 2.0 * reach))
}

// `fault` is 0 if nothing is in the way of the label or its string.
pub data Spot { area: Area, fault: Int }

// The point of the label that's nearest to `knot`, where its string is tied.
pub fn eyelet(knot: Point, area: Area) -> Point {
  (across, down) = (area.width / 2.0, area.height / 2.0)
  offset = knot.minus(area.center)
  area.center.plus(Point(offset.x.clamp(-across, across), offset.y.clamp(-down, down)))
}

pub fn distance(point: Point, area: Area) -> F64 { eyelet(point, area).minus(point).length() }

// Small squares along a string, from the edge of its own marker to its label.
fn beads(knot: Point, area: Area) -> List<Area> {
  way = eyelet(knot, area).minus(knot)
  first = 1.42 * reach + 5.0
  count = ((way.length() - first) / 12.0).ceil().to_int_clamped(low: 0)
  List.filled_by(count, i => square(knot.plus(way.unit().times(first + 12.0 * F64(i))), 6.0))
}

// What other labels have to keep off.
pub fn footprint(knot: Point, area: Area) -> List<Area> {
  beads(knot, area) + [Area { ..area, width: area.width + 6.0, height: area.height + 6.0 }]
}

const widest_gap = 160.0

// Rings of places round a marker, starting on the side that's `facing`. All are on the page.
fn choices(knot: Point, facing: Point, size: Point) -> List<Area> {
  slack = Area { ..page, width: page.width - size.x, height: page.height - size.y }
  [10.0, 28.0, 50.0, 80.0, 115.0, widest_gap].flat_map(gap => {
    List.filled_by(24, i => {
      way = facing.turned(15.0 * F64((i + 1) / 2 * [1, -1][i % 2]))
      along = way.times(1.0 / way.x.abs().max_ignoring_nan(way.y.abs()))
      offset = Point(along.x * (reach + gap + size.x / 2.0), along.y * (reach + gap + size.y / 2.0))
      Area { center: eyelet(knot.plus(offset), slack), width: size.x, height: size.y }
    })
  })
}

// The best spot is clear and close, and isn't next to one of the `rivals`, whose label it would
// seem.
pub fn best(knot: Point, facing: Point, size: Point, taken: [Area], rivals: [Point]) -> Spot {
  range = reach + widest_gap + size.x
  near = taken.filter(other => distance(knot, other) < 1.42 * range)
  spots = choices(knot, facing, size).map(area => {
    crossed = beads(knot, area).sum(bead => crowding(bead, near))

    // A string that passes behind something does less harm than a name that's covered.
    Spot { area, fault: 4 * crowding(area, near) + crossed }
  })

  spots.min_by(spot => {
    own = distance(knot, spot.area)
    nearer = rivals.count(rival => distance(rival, spot.area) < own)
    F64(spot.fault) + own + 30.0 * F64(nearer)
  }) else never
}

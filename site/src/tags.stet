// Finds room for a name tag beside each grafted tip.
import ./curves { Point }
import ./frame { Place }
import ./harvest { Summer }
import ./limbs { Limb }
import ./varieties { Variety }

pub data Area { center: Point, width: F64, height: F64 }

// `knot` is where the tag's string is tied.
pub data Tag { key place: Place, variety: Variety, text: Text, knot: Point, area: Area }

const tag_height = 23.0

pub fn width_for(text: Str) -> F64 { 24.0 + 8.2 * F64(text.size) }

// The part of the picture that a tag has to stay in.
pub const page = Area { center: Point(0.0, -360.0), width: 1030.0, height: 710.0 }

fn shared_length(a: F64, a_length: F64, b: F64, b_length: F64) -> F64 {
  low = (a - a_length / 2.0).max_ignoring_nan(b - b_length / 2.0)
  high = (a + a_length / 2.0).min_ignoring_nan(b + b_length / 2.0)
  (high - low).max_ignoring_nan(0.0)
}

pub fn Area.overlap(self, other: Area) -> F64 {
  shared_length(@center.x, @width, other.center.x, other.width)
    * shared_length(@center.y, @height, other.center.y, other.height)
}

// The way that leads from a knot away from the tree's middle.
pub fn outward(knot: Point) -> Point { knot.minus(Point(0.0, -200.0)).unit() }

// Rings of places round a knot, starting on its outward side.
fn choices(knot: Point, width: F64) -> List<Area> {
  turns = [0.0, 30.0, -30.0, 60.0, -60.0, 90.0, -90.0, 120.0, -120.0, 150.0, -150.0, 180.0]
  [28.0, 44.0, 62.0, 84.0, 110.0, 140.0].flat_map(gap => {
    turns.map(turn => {
      way = outward(knot).turned(turn)
      offset = Point(way.x * (gap + width / 2.0), way.y * (gap + tag_height / 2.0))
      Area { center: knot.plus(offset), width, height: tag_height }
    })
  })
}

// How much of an area is off the page or over something else, in whole square units.
pub fn crowding(area: Area, taken: [Area]) -> Int {
  var covered = area.width * area.height - area.overlap(page)
  for other in taken { covered += area.overlap(other) }
  covered.round().to_int_clamped()
}

pub fn square(center: Point, side: F64) -> Area { Area { center, width: side, height: side } }

// A limb's marker, its joins and its apples.
pub fn kept_clear(limb: Limb, summer: Summer) -> List<Area> {
  count = summer.crop_at(limb.place)?.apples() else 0
  apples = limb.apple_points(count).map(point => square(point, 42.0 * limbs.apple_scale(count)))
  marker = square(limb.curve.end, if limb.is_tip { 48.0 } else { 30.0 })
  apples + [marker, square(limb.curve.at(0.45), 22.0)]
}

// Each tag takes the nearest clear place, or else the least crowded.
pub fn tags_for(branches: [Limb], summer: Summer, signs: [Area] = []) -> List<Tag> {
  var taken = branches.flat_map(limb => kept_clear(limb, summer)) + signs
  var tags = List<Tag>()
  for limb in branches {
    if not limb.is_tip or limb.wood == :plain { continue }
    text = limb.wood.label
    width = width_for(text)
    area = choices(limb.curve.end, width).min_by(area => crowding(area, taken)) else never
    tags.push(Tag { place: limb.place, variety: limb.wood, text, knot: limb.curve.end, area })
    taken.push(Area { ..area, width: width + 6.0, height: tag_height + 6.0 })
  }

  tags
}

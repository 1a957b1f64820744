// Upright rectangles in the picture, and how they lie to each other.
import ./curves { Point }

pub data Area { center: Point, width: F64, height: F64 }

// The part of the picture that a label has to stay in.
pub const page = Area { center: Point(0.0, -360.0), width: 1030.0, height: 710.0 }

pub fn square(center: Point, side: F64) -> Area { Area { center, width: side, height: side } }

// The area with the gap that other labels leave round it.
pub fn Area.with_margin(self) -> Area {
  Area { ..self, width: @width + 6.0, height: @height + 6.0 }
}

fn shared_length(a: F64, a_length: F64, b: F64, b_length: F64) -> F64 {
  low = (a - a_length / 2.0).max_ignoring_nan(b - b_length / 2.0)
  high = (a + a_length / 2.0).min_ignoring_nan(b + b_length / 2.0)
  (high - low).max_ignoring_nan(0.0)
}

pub fn Area.overlap(self, other: Area) -> F64 {
  shared_length(@center.x, @width, other.center.x, other.width)
    * shared_length(@center.y, @height, other.center.y, other.height)
}

// How much of an area is off the page or over something else, in whole square units.
pub fn crowding(area: Area, taken: [Area]) -> Int {
  var covered = area.width * area.height - area.overlap(page)
  for other in taken { covered += area.overlap(other) }
  covered.round().to_int_clamped()
}

// The point of the label that's nearest to `knot`, where its string is tied.
pub fn eyelet(knot: Point, area: Area) -> Point {
  (across, down) = (area.width / 2.0, area.height / 2.0)
  offset = knot.minus(area.center)
  area.center.plus(Point(offset.x.clamp(-across, across), offset.y.clamp(-down, down)))
}

pub fn distance(point: Point, area: Area) -> F64 { eyelet(point, area).minus(point).length() }

// Points and curves, and the SVG paths that are made from them. As in SVG, y grows downward.

pub data Point { x: F64, y: F64 }

pub fn Point.new(x: F64, y: F64) -> Point { Point { x, y } }

pub fn Point.plus(self, other: Point) -> Point { Point(@x + other.x, @y + other.y) }

pub fn Point.minus(self, other: Point) -> Point { Point(@x - other.x, @y - other.y) }

pub fn Point.times(self, factor: F64) -> Point { Point(@x * factor, @y * factor) }

pub fn Point.length(self) -> F64 { @x.hypot(@y) }

pub fn Point.unit(self) -> Point { @times(1.0 / @length()) }

pub fn Point.turned(self, degrees: F64) -> Point {
  (sine, cosine) = (degrees.to_radians().sin(), degrees.to_radians().cos())
  Point(@x * cosine - @y * sine, @x * sine + @y * cosine)
}

pub fn Point.toward(self, other: Point, part: F64) -> Point { @plus(other.minus(self).times(part)) }

pub fn Point.svg(self) -> Text { "{@x.to_fixed(1)} {@y.to_fixed(1)}" }

// A cubic Bézier curve. A place on it is given as `t`, from 0 at its start to 1 at its end.
pub data Curve { start: Point, leaving: Point, nearing: Point, end: Point }

pub fn Curve.at(self, t: F64) -> Point {
  middle = @leaving.toward(@nearing, t)
  @start.toward(@leaving, t).toward(middle, t).toward(middle.toward(@nearing.toward(@end, t), t), t)
}

pub fn Curve.heading(self, t: F64) -> Point { @at(t + 0.01).minus(@at(t - 0.01)).unit() }

pub fn Curve.svg(self) -> Text {
  "M{@start.svg()}C{@leaving.svg()} {@nearing.svg()} {@end.svg()}"
}

// A pointed oval from `stalk` to `stalk` plus `reach`.
pub fn leaf(stalk: Point, reach: Point) -> Text {
  (tip, middle) = (stalk.plus(reach), stalk.plus(reach.times(0.45)))
  side = reach.turned(90.0).times(0.55)
  "M{stalk.svg()}Q{middle.plus(side).svg()} {tip.svg()}Q{middle.minus(side).svg()} {stalk.svg()}"
}

test "a curve runs from its start to its end" {
  curve = Curve {
    start: Point(0.0, 0.0),
    leaving: Point(0.0, 8.0),
    nearing: Point(8.0, 8.0),
    end: Point(8.0, 0.0),
  }

  expect [0.0, 0.5, 1.0].map(t => curve.at(t).svg()) == ["0.0 0.0", "4.0 6.0", "8.0 0.0"]
  expect curve.heading(0.5).x.is_near(1.0, 0.001)
}

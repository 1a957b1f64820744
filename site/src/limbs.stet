// The shape of each branch in the drawing. The trunk stands at (0, 0).
import ./curves { Curve, Point }
import ./frame { Place, below, trunk }
import ./tree { Tree }
import ./varieties { Variety }

// How far a stone pulls down the end of a branch. The outermost are short, and close together.
fn droop_of(place: Place) -> F64 {
  if place < frame.fork_count { 36.0 } else { 24.0 }
}

// A length of one wood, between two places on a limb's curve.
pub data Piece { wood: Variety, from: F64, to: F64 }

// `pieces` has one wood for a branch that grew, and two or three for one that was grafted.
pub data Limb {
  key place: Place,
  wood: Variety,
  curve: Curve,
  foot_width: F64,
  end_width: F64,
  pieces: List<Piece>,
  is_tip: Bool,
  is_tied: Bool,
}

pub fn end_point(place: Place) -> Point {
  (x, height) = frame.end_of(place)
  Point(F64(x), F64(-height))
}

fn foot_point(place: Place) -> Point {
  if place == trunk { Point(-3.0, 2.0) } else { end_point(below(place)) }
}

// A branch leaves its fork partly in its parent's direction, and turns up toward the light.
pub fn curve_of(place: Place, is_tied: Bool = false) -> Curve {
  start = foot_point(place)
  chord = end_point(place).minus(start)
  parent = end_point(below(place)).minus(foot_point(below(place))).unit()
  reach = chord.length() * 0.35
  sway = [12.0, -12.0][place % 2] * if place == trunk { 0.4 } else { 1.0 }
  leaving = start.plus(parent.toward(chord.unit(), 0.7).turned(sway).times(reach))
  if is_tied {
    droop = droop_of(place)
    end = end_point(place).plus(Point(0.0, droop))
    return Curve { start, leaving, nearing: start.toward(end, 0.75).plus(Point(0.0, -droop)), end }
  }

  rising = chord.unit().plus(Point(0.0, -0.45)).unit().turned(sway)
  Curve {
    start,
    leaving,
    nearing: end_point(place).minus(rising.times(reach)),
    end: end_point(place),
  }
}

// A branch is as thick as all that it carries needs it to be.
fn width_of(tree: Tree, place: Place) -> F64 {
  load = F64(1 + tree.count_carried(place))
  7.5 + 7.0 * load.sqrt() - F64(frame.depth(place)) * 0.5
}

fn pieces_of(stock: Variety, bridge: Variety?, wood: Variety) -> List<Piece> {
  if bridge is some(piece) {
    return [
      Piece { wood: stock, from: 0.0, to: 0.24 },
      Piece { wood: piece, from: 0.24, to: 0.52 },
      Piece { wood, from: 0.52, to: 1.0 },
    ]
  }

  if stock == wood { return [Piece { wood, from: 0.0, to: 1.0 }] }
  [Piece { wood: stock, from: 0.0, to: 0.3 }, Piece { wood, from: 0.3, to: 1.0 }]
}

pub fn limb_at(tree: Tree, place: Place) -> Limb? {
  branch = try tree.branches[place]
  width = width_of(tree, place)
  is_tip = tree.is_tip(place)
  Limb {
    place,
    wood: branch.wood,
    curve: curve_of(place, is_tied: branch.is_tied),
    foot_width: if place == trunk { width * 1.4 } else { width },
    end_width: width * if is_tip { 0.55 } else { 0.82 },
    pieces: pieces_of(tree.stock(place) else branch.wood, branch.bridge, branch.wood),
    is_tip,
    is_tied: branch.is_tied,
  }
}

pub fn limbs_of(tree: Tree) -> List<Limb> { frame.places.filter_map(place => limb_at(tree, place)) }

pub fn Limb.width_at(self, t: F64) -> F64 {
  @end_width + (@foot_width - @end_width) * (1.0 - t).powi(2)
}

// A point beside the limb's middle line. `across` is -1 at one edge and 1 at the other.
pub fn Limb.beside(self, t: F64, across: F64) -> Point {
  @curve.at(t).plus(@curve.heading(t).turned(90.0).times(across * @width_at(t) / 2.0))
}

fn outline(points: [Point]) -> Text { "M{points.map(point => point.svg()).join("L")}Z" }

fn stops(from: F64, to: F64) -> List<F64> {
  List.filled_by(11, i => from + (to - from) * F64(i) / 10.0)
}

// The outline of a length of the limb.
pub fn Limb.strip(self, from: F64, to: F64, bulge: F64 = 1.0) -> Text {
  outline(
    stops(from, to).map(t => @beside(t, -bulge)) + stops(to, from).map(t => @beside(t, bulge))
  )
}

// A streak of light or shade, which runs along `edge` and swells to `belly` halfway.
pub fn Limb.streak(self, edge: F64, belly: F64) -> Text {
  swelling = stops(1.0, 0.0).map(t => @beside(t, edge + (belly - edge) * 4.0 * t * (1.0 - t)))
  outline(stops(0.0, 1.0).map(t => @beside(t, edge)) + swelling)
}

// The turns of tape round a join.
pub fn Limb.tape_turns(self, t: F64) -> Text {
  [-0.045, -0.005]
    .map(at => "M{@beside(t + at, -1.25).svg()}L{@beside(t + at + 0.045, 1.25).svg()}")
    .join("")
}

// The apples of a heavy crop are smaller, as on a real tree.
pub fn apple_scale(count: Size) -> F64 { (1.0 - 0.06 * F64(count)).clamp(0.55, 1.0) }

// Apples hang in a spiral from the end of their tip, so that any number make a tight cluster.
pub fn Limb.apple_points(self, count: Size) -> List<Point> {
  List.filled_by(count, i => {
    out = Point(0.0, 27.0 * apple_scale(count) * F64(i).sqrt())
    @curve.end.plus(out.turned(137.5 * F64(i) - 80.0))
  })
}

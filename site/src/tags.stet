// A tag that names a grafted tip's variety, and what the tags of every screen have in common.
import ./areas { Area }
import ./curves { Point }
import ./frame { Place }
import ./limbs { Limb }
import ./varieties { Variety }

pub data Tag {
  key place: Place,
  variety: Variety,
  text: Text,
  knot: Point,  // Where its string is tied to the tip.
  string_end: Point,
  string_width: F64,
  area: Area,
  scale: F64,
}

pub fn is_tagged(limb: Limb) -> Bool { limb.is_tip and limb.wood != :plain }

pub fn width_for(text: Str) -> F64 { 24.0 + 8.2 * F64(text.size) }

// The way that leads from a knot away from the tree's middle.
pub fn outward(knot: Point) -> Point { knot.minus(Point(0.0, -200.0)).unit() }

// The parts of the drawing that labels keep off.
import ./areas { Area, square }
import ./frame
import ./growth
import ./harvest { Summer }
import ./jobs
import ./limbs { Limb }

// A marker has two sets of sizes here because markers.css draws it at two. On a wide screen a tip's
// is a pill, and a fork's a smaller disc.
const wide_tip_marker = 48.0
const wide_fork_marker = 30.0

// On a phone both are enlarged to one size, outline and all, and so is a withering tip's cross. No
// marker on any screen is larger.
pub const largest_marker = 50.0
const largest_cross = 64.0

// A limb's apples, its joins, and its marker at a wide screen's size.
pub fn of_limb(limb: Limb, summer: Summer) -> List<Area> {
  count = summer.crop_at(limb.place)?.apples() else 0
  apples = limb.apple_points(count).map(point => square(point, 42.0 * limbs.apple_scale(count)))
  marker = square(limb.curve.end, if limb.is_tip { wide_tip_marker } else { wide_fork_marker })
  apples + [marker, square(limb.curve.at(0.45), 22.0)]
}

// The winter's markers at their largest, and those that a twig in the hand would add.
pub fn of_markers(branches: [Limb], summer: Summer) -> List<Area> {
  buds = frame.places.filter(place => jobs.is_bud(summer.tree, place))
  branches.map(limb => {
    is_crossed = growth.will_wither(summer, limb.place)
    square(limb.curve.end, if is_crossed { largest_cross } else { largest_marker })
  }) + buds.map(place => square(limbs.end_point(place), largest_marker))
}

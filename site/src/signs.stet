// The names of the branches that a card mentions, such as A12, shown on the tree.
import ./areas { Area }
import ./curves { Point }
import ./frame { Place }
import ./limbs { Limb }
import ./spots

pub data Sign { key place: Place, knot: Point, area: Area, scale: F64 }

// These are placed before the name tags, and toward the trunk, since the tags lean away from it.
pub fn signs_for(named: [Limb], markers: [Area], scale: F64) -> List<Sign> {
  var taken = markers.list(), signs = List<Sign>()
  for limb in named {
    knot = limb.curve.end
    size = Point(11.0 + 10.0 * F64(frame.name(limb.place).size), 20.0).times(scale)
    rivals = markers.map(marker => marker.center)
    area = spots.best(knot, limb.curve.start.minus(knot), size, taken, rivals).area
    signs.push(Sign { place: limb.place, knot, area, scale })
    taken.append(spots.footprint(knot, area))
  }

  signs
}

pub view BranchSign(sign: Sign) {
  scale = sign.scale
  (width, height) = (sign.area.width / scale, sign.area.height / scale)

  <g class="sign">
    <path
      d="M{sign.knot.svg()}L{areas.eyelet(sign.knot, sign.area).svg()}"
      stroke-width={2.5 * scale}
    />
    <g transform="translate({sign.area.center.svg()}) scale({scale})">
      <rect x={-width / 2.0} y={-height / 2.0} width={width} height={height} rx="4"/>
      <text y="6">{frame.name(sign.place)}</text>
    </g>
  </g>
}

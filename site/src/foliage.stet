// The leaves, the blossom and the fruit. Each branch is as leafy as its sap allows.
import random
import ./apple_view { Apple }
import ./curves { Point }
import ./frame
import ./harvest { Health, Summer }
import ./limbs { Limb, apple_scale }
import ./looks { Season, look_of }

table lushness(health: Health?) -> F64 {
  :starving => 0.3
  :hungry   => 0.7
  else      => 1.0
}

// The same limb always gets the same scatter of points round its outer half.
fn scatter(limb: Limb, count: Size, spread: F64, layer: Int) -> List<(Point, F64)> {
  var dice = random.stream(limb.place, layer)
  List.filled_by(count, _ => {
    angle = dice.float() * 360.0
    away = Point(spread * dice.float().sqrt(), 0.0).turned(angle)
    (limb.curve.at(0.5 + 0.5 * dice.float().sqrt()).plus(away), angle)
  })
}

fn leaves(limb: Limb, lush: F64, layer: Int) -> Text {
  count = (lush * if limb.is_tip { 20.0 } else { 12.0 }).to_int_clamped(0, 20)
  points = scatter(limb, count, 14.0 + 34.0 * lush, layer)
  points.map(((stalk, angle)) => curves.leaf(stalk, Point(23.0, 0.0).turned(angle + 25.0))).join("")
}

// A scalloped patch round the limb's end.
fn cloud(limb: Limb, radius: F64) -> Text {
  var dice = random.stream(limb.place, 3)
  rim = List.filled_by(9, i => {
    reach = Point(radius * (0.85 + 0.25 * dice.float()), 0.0).turned(40.0 * F64(i + limb.place))
    limb.curve.at(0.88).plus(reach).svg()
  })

  lobe = (radius * 0.42).to_fixed(0)
  "M{rim[8]}{rim.map(point => "A{lobe} {lobe} 0 0 1 {point}").join("")}"
}

fn leafy_limbs(limbs: [Limb]) -> List<Limb> {
  limbs.filter(limb => limb.is_tip or frame.depth(limb.place) >= 2)
}

// The mass of leaves behind the wood, in a patch for each branch.
pub view Canopy(limbs: List<Limb>, summer: Summer, season: Season) {
  <g class="canopy">
    for limb in leafy_limbs(limbs) {
      lush = lushness(summer.crop_at(limb.place)?.health())
      <g fill={if season == :spring { "#b9d98a" } else { look_of(limb.wood).leaf }}>
        <path d={cloud(limb, 66.0 * lush)} opacity="0.28"/>
        <path d={leaves(limb, lush, 0)} opacity="0.75"/>
        <path d={leaves(limb, lush, 1)} stroke="#33421f" stroke-opacity="0.35" stroke-width="0.8"/>
      </g>
    }
  </g>
}

pub view Blossom(limbs: List<Limb>) {
  <g class="blossom" stroke-linecap="round">
    for limb in leafy_limbs(limbs) {
      flowers = scatter(limb, 9, 46.0, 2)
      <path
        d={flowers.map(((center, angle)) => petals(center, angle)).join("")}
        stroke="#fde3ea"
        stroke-width="8"
      />
      <path
        d={flowers.map(((center, _)) => "M{center.svg()}h0").join("")}
        stroke="#e48aa4"
        stroke-width="5"
      />
    }
  </g>
}

fn petals(center: Point, angle: F64) -> Text {
  List
    .filled_by(5, i => "M{center.plus(Point(5.5, 0.0).turned(angle + 72.0 * F64(i))).svg()}h0")
    .join("")
}

pub view Fruit(limbs: List<Limb>, summer: Summer) {
  <g class="fruit">
    for limb in limbs {
      crop = summer.crop_at(limb.place) else continue
      <g data-place={limb.place}>
        for i, point in limb.apple_points(crop.apples()) key i {
          <g transform="translate({point.svg()}) scale({apple_scale(crop.apples()).to_fixed(2)})">
            <Apple variety={crop.variety}/>
          </g>
        }
      </g>
    }
  </g>
}

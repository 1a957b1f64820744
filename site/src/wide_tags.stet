// The name tags on a wide screen, and in a saved drawing. They're small, there's room to spare, and
// their thin strings may pass behind anything. So the first clear place will do, and this has a
// plain search of its own. The careful one in spots.stet would put them in other places.
import ./areas { Area, crowding }
import ./clearance
import ./curves { Point }
import ./harvest { Summer }
import ./limbs { Limb }
import ./tags { Tag }

const tag_height = 23.0

// Rings of places round a knot, starting on its outward side.
fn choices(knot: Point, width: F64) -> List<Area> {
  turns = [0.0, 30.0, -30.0, 60.0, -60.0, 90.0, -90.0, 120.0, -120.0, 150.0, -150.0, 180.0]
  [28.0, 44.0, 62.0, 84.0, 110.0, 140.0].flat_map(gap => {
    turns.map(turn => {
      way = tags.outward(knot).turned(turn)
      offset = Point(way.x * (gap + width / 2.0), way.y * (gap + tag_height / 2.0))
      Area { center: knot.plus(offset), width, height: tag_height }
    })
  })
}

// Each tag takes the nearest clear place, or else the least crowded.
pub fn tags_for(branches: [Limb], summer: Summer, signs: [Area] = []) -> List<Tag> {
  var taken = branches.flat_map(limb => clearance.of_limb(limb, summer)) + signs
  var found = List<Tag>()
  for limb in branches {
    if not tags.is_tagged(limb) { continue }
    (knot, text) = (limb.curve.end, limb.wood.label)
    area = choices(knot, tags.width_for(text)).min_by(area => crowding(area, taken)) else never
    found.push(Tag {
      place: limb.place,
      variety: limb.wood,
      text,
      knot,
      string_end: area.center,
      string_width: 1.3,
      area,
      scale: 1.0,
    })

    taken.push(area.with_margin())
  }

  found
}

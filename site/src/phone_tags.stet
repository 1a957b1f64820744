// The name tags on a phone, where the picture is so small that they're drawn nearly twice as large.
import ./areas { Area }
import ./clearance
import ./curves { Point }
import ./harvest { Summer }
import ./limbs { Limb }
import ./spots
import ./tags { Tag }
import ./varieties { Variety }

pub const scale = 1.85

const zoom_buttons = Area { center: Point(370.0, 0.0), width: 300.0, height: 110.0 }

// The first four letters tell the twelve apart.
fn name_of(variety: Variety, is_whole: Bool) -> Text {
  if is_whole { variety.label } else { "{variety.label.first_bytes(4)}." }
}

expect Set.of(varieties.twelve.map(variety => name_of(variety, false))).size == 12

fn size_of(text: Str) -> Point { Point(tags.width_for(text) - 4.0, 19.0).times(scale) }

// A whole name is only worth having if its string is no longer than this.
const longest_string = 100.0

// Every tip first gets room for a short name, and then its whole name if that fits too. Each round
// is made twice, since a tag that moves may leave room for an earlier one.
pub fn tags_for(
  branches: [Limb],
  summer: Summer,
  is_winter: Bool,
  signs: [Area] = [],
) -> List<Tag> {
  // Markers are drawn only in winter. In the other seasons, tags keep off just the tips.
  var fixed = if is_winter {
    clearance.of_markers(branches, summer)
  } else {
    branches.filter(limb => limb.is_tip).flat_map(limb => clearance.of_limb(limb, summer))
  }

  fixed.extend(signs + [zoom_buttons])
  ends = branches.filter(limb => limb.is_tip).map(limb => limb.curve.end)
  named = branches.filter(tags.is_tagged)

  var found = List<Tag>()
  for is_whole in [false, false, true, true] {
    for i, limb in named {
      var taken = found
        .filter(tag => tag.place != limb.place)
        .flat_map(tag => spots.footprint(tag.knot, tag.area))

      taken.extend(fixed)
      (knot, text) = (limb.curve.end, name_of(limb.wood, is_whole))
      spot = spots.best(knot, tags.outward(knot), size_of(text), taken, ends)
      if is_whole and (spot.fault > 0 or areas.distance(knot, spot.area) > longest_string) {
        continue
      }

      tag = Tag {
        place: limb.place,
        variety: limb.wood,
        text,
        knot,
        string_end: areas.eyelet(knot, spot.area),
        string_width: 4.0,
        area: spot.area,
        scale,
      }

      if i < found.size { found[i] = tag } else { found.push(tag) }
    }
  }

  found
}

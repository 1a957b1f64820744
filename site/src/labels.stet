// The labels on the picture: a sign for each branch that a card mentions, and a name tag for each
// grafted tip. The picture asks only this file where they go. Its parts are:
// - areas, the geometry, and clearance, what labels keep off;
// - spots, the careful search, by which signs and phone_tags place theirs;
// - wide_tags, which has a plainer search, and tags, what both kinds of tag share.
import ./areas { Area }
import ./clearance
import ./harvest { Summer }
import ./limbs { Limb }
import ./phone_tags
import ./signs { Sign, signs_for }
import ./spots
import ./tags { Tag }
import ./wide_tags

pub data Labels { signs: List<Sign> = [], tags: List<Tag> = [] }

// The `named` limbs get signs, which go first. `is_small` says that it's shown at a phone's size.
pub fn lay_out(
  branches: [Limb],
  summer: Summer,
  named: [Limb],
  is_winter: Bool,
  is_small: Bool,
) -> Labels {
  markers = clearance.of_markers(branches, summer)
  if is_small {
    signs = signs_for(named, markers, phone_tags.scale)
    Labels { tags: phone_tags.tags_for(branches, summer, is_winter, signs: room_of(signs)), signs }
  } else {
    signs = signs_for(named, markers, 1.0)
    Labels { tags: wide_tags.tags_for(branches, summer, signs: room_of(signs)), signs }
  }
}

fn room_of(signs: [Sign]) -> List<Area> {
  signs.flat_map(sign => spots.footprint(sign.knot, sign.area))
}

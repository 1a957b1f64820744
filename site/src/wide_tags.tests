import ./areas { square }
import ./helpers { advised_game }

test "through whole games, no tag covers another, hides an apple or leaves the page" {
  for autumn in advised_game(each(0, 1, 2, 3, 4, 5, 6, 7), 12).album {
    found = tags_for(limbs.limbs_of(autumn.tree), autumn.summer())
    expect found.size == autumn.summer().crops.count(crop => crop.variety != :plain)
    apples = limbs.limbs_of(autumn.tree).flat_map(limb => {
      limb.apple_points(autumn.summer().crop_at(limb.place)?.apples() else 0)
    })

    for i, tag in found {
      expect crowding(tag.area, apples.map(point => square(point, 20.0))) == 0
      expect crowding(tag.area, found[..i].map(earlier => earlier.area)) == 0
      expect autumn.tree.wood(tag.place) == tag.variety
    }
  }
}

import ./helpers { advised_game }

test "through whole games, no tag covers another or leaves the page" {
  for autumn in advised_game(each(0, 1, 2, 3, 4, 5), 12).album {
    tags = tags_for(limbs.limbs_of(autumn.tree), autumn.summer())
    expect tags.size == autumn.summer().crops.count(crop => crop.variety != :plain)
    for i, tag in tags {
      expect crowding(tag.area, tags[..i].map(earlier => earlier.area)) == 0
      expect autumn.tree.wood(tag.place) == tag.variety
    }
  }
}

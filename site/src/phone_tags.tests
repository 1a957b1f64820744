import json
import test_tabs { css }
import ./areas { crowding, square }
import ./harvest
import ./game { Game }
import ./helpers { advised_game, careless_game, first_winter, fullest_tree, seventh_winter }
import ./page_helpers { open_game, open_phone }

// A tag may graze the corner of the square round a marker, but keeps off its number.
fn expect_legible(summer: Summer, is_winter: Bool) {
  branches = limbs.limbs_of(summer.tree)
  found = tags_for(branches, summer, is_winter)
  expect found.map(tag => tag.place)
    == summer.crops.filter(crop => crop.variety != :plain).map(crop => crop.place)

  marked = branches.filter(limb => is_winter or limb.is_tip)
  numbers = marked.map(limb => square(limb.curve.end, 34.0))
  for i, tag in found {
    expect summer.tree.wood(tag.place) == tag.variety
    expect tag.text.starts_with(tag.variety.label.first_bytes(4))
    expect crowding(tag.area, numbers + [zoom_buttons]) == 0
    expect crowding(tag.area, found[..i].map(earlier => earlier.area)) == 0
  }
}

test "through whole games, no tag covers another or a number, or leaves the page" {
  seed: u32 = each(0, 2, 7, 18)
  game = if each(true, false) { advised_game(seed, 12) } else { careless_game(seed, 12) }
  for autumn in game.album {
    for is_winter in [true, false] { expect_legible(autumn.summer(), is_winter) }
  }
}

test "there's room even with the longest names on every tip" {
  expect_legible(harvest.summer(fullest_tree(), 244), each(true, false))
}

test "on a phone each tip's variety can be read without zooming" with test_tabs {
  game = json.try_decode<Game>(seventh_winter) else panic("it reads")
  tab = open_phone(game, 390, height: 800)
  expect tab.texts(css(".name-tag")) == [
    "Harlequin", "Foxc.", "Lamp.", "Dormouse", "Satchel", "Ladybird", "Hoarfrost", "Rosewater",
    "Bellringer", "Inkwell", "Moonglass", "Thunderhead",
  ]

  for part in ["Backyard", "Album"] {
    tab.tap(part)
    names = tab.bounding_boxes(css(".scene .name-tag text"))
    expect names.size >= 12
    for name in names {
      expect name.height >= 12.0 and name.x >= 0.0 and name.x + name.width <= 390.0
    }
  }
}

test "the tags and the key follow the window, and the key says what the markers do" with test_tabs {
  var game = first_winter()
  expect game.work(:graft(15, :ladybird, none))
  tab = open_game(game)
  for (width, example) in [(1280, "5/7"), (576, "5"), (577, "5/7"), (390, "5")] {
    tab.resize(width, 800)
    expect tab.texts(css(".marker[data-place='15']")) == [example]
    expect tab.texts(css(".key [data-health]"))[0] == example
    expect tab.has_text(css(".key"), "one apple takes 7") == (example == "5/7")
    expect tab.bounding_box(css(".name-tag text")).height >= 9.0
  }
}

test "a drawing that's saved from a phone is the same as any other" with test_tabs {
  tab = open_game(advised_game(7, 6))
  tab.click("Album")
  tab.click("Save this drawing")
  tab.resize(390, 800)
  tab.click("Save this drawing")
  [wide, narrow] = tab.downloads() else panic("two files are saved")
  expect narrow.body == wide.body
}

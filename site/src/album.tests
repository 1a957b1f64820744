import test_tabs { css, wait }
import ./helpers { advised_game, first_winter }
import ./page_helpers { end_winter, graft, grow, open_game }

with test_tabs

test "the album is empty until the first harvest has been seen" {
  tab = open_game(first_winter())
  end_winter(tab)
  tab.click("Album")
  expect tab.is_visible("No autumns yet")
  wait(3s)
  expect tab.texts(css(".strip button")) == ["Year 1"]
}

test "each page keeps the tree and the harvest of its own year" {
  tab = open_game(first_winter())
  grow(tab)
  tab.click("On to winter")
  graft(tab, "Satchel", 2)
  grow(tab)
  tab.click("Album")
  expect tab.texts(css("#drawing .name-tag")) == ["Satchel"]
  expect tab.texts(css(".crate .first .name")) == ["Satchel"]

  tab.click("Year 1")
  expect tab.count(css("#drawing .name-tag")) == 0 and tab.texts(css(".crate li")) == ["Plain × 15"]
  expect tab.count(css("#drawing [data-apple]")) == 15
}

test "a drawing is saved as an SVG file that stands alone" {
  tab = open_game(first_winter())
  graft(tab, "Ladybird", 5)
  grow(tab)
  tab.click("Album")
  tab.click("Save this drawing")
  [file] = tab.downloads() else panic("one file is saved")
  expect file.name == "our-tree-year-1.svg"
  expect file.body.contains(`xmlns="http://www.w3.org/2000/svg"`)
    and file.body.contains(">Ladybird<")
}

test "a page counts its own year's apples, and only its own first tastes" {
  tab = open_game(advised_game(2, 6))
  tab.click("Album")
  expect tab.is_visible("13 apples, with all twelve among them.")
  expect tab.texts(css(".crate .first .name")) == ["Inkwell"]
  tab.click("Year 5")
  expect tab.is_visible("15 apples, with 11 of the twelve among them.")
  expect tab.count(css("#drawing [data-apple]")) == 15
  expect tab.texts(css(".crate .first .name")) == ["Thunderhead", "Satchel"]
}

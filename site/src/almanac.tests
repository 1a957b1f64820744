import test_tabs { css }
import ./helpers { first_winter }
import ./page_helpers { graft, grow, open_game }

with test_tabs

test "the ring has a line for each pair of families that knit" {
  tab = open_game(first_winter())
  tab.click("Almanac")
  expect tab.count(css(".kinship")) == 5
  for pair in [
    "codlin pippin", "pippin pearmain", "pearmain glass", "glass russet", "codlin russet",
  ] {
    expect tab.count(css(".kinship[data-between='{pair}']")) == 1
  }
}

test "a taste is told only once the apple is picked, and the pickings add up" {
  tab = open_game(first_winter())
  graft(tab, "Ladybird", 5)
  tab.click("Almanac")
  expect tab.count(css(".pomona li")) == 12 and tab.count(css(".pomona .taste")) == 0

  tab.click("Backyard")
  grow(tab)
  tab.click("On to winter")
  grow(tab)
  tab.click("Almanac")
  expect tab.texts(css(".pomona .taste")) == ["Two bites of wild strawberry, and it's gone."]
  expect tab.texts(css(".pomona [data-variety=ladybird] small")) == ["2 apples picked"]
}

test "each of the twelve has its family, its vigor and its thirst" {
  tab = open_game(first_winter())
  tab.click("Almanac")
  for (name, family, traits) in [
    ("bellringer", "Codlin", "Vigorous · vigor 8 · 5"),
    ("thunderhead", "Codlin", "Vigorous · vigor 9 · 5"),
    ("harlequin", "Pippin", "Vigorous · vigor 7 · 5"),
    ("lamplighter", "Pippin", "Steady · vigor 5 · 6"),
    ("ladybird", "Pippin", "Delicate · vigor 3 · 7"),
    ("satchel", "Russet", "Vigorous · vigor 7 · 5"),
    ("foxcoat", "Russet", "Steady · vigor 5 · 6"),
    ("dormouse", "Russet", "Delicate · vigor 2 · 7"),
    ("inkwell", "Pearmain", "Delicate · vigor 3 · 8"),
    ("rosewater", "Pearmain", "Delicate · vigor 3 · 9"),
    ("hoarfrost", "Glass", "Delicate · vigor 3 · 9"),
    ("moonglass", "Glass", "Delicate · vigor 2 · 10"),
  ] {
    expect tab.texts(css(".pomona [data-variety={name}] .family")) == [family]
    expect tab.texts(css(".pomona [data-variety={name}] .traits")) == ["{traits} sap for an apple"]
  }
}

test "requests and favors are explained" {
  tab = open_game(first_winter())
  tab.click("Almanac")
  expect tab.texts(css(".lessons h2"))[3..5] == ["Requests", "Favors"]
  for words in [
    "one apple more than the tree would bear",
    "a fifth day",
    "12 more sap",
    "is free",
  ] {
    expect tab.has_text(css(".lessons"), words)
  }
}

test "keeping a fork's branches is explained" {
  tab = open_game(first_winter())
  tab.click("Almanac")
  expect tab.has_text(css(".lessons section:first-child"), "you can keep what grows on it")
}

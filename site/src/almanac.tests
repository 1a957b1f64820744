import test_tabs { css }
import ./page_helpers { first_winter, graft, grow, open_game }

with test_tabs

test "the ring has a line for each pair of families that knit" {
  tab = open_game(first_winter())
  tab.click("Almanac")
  expect tab.count(css(".kinship")) == 5
  for pair in [
    "codlin pippin", "pippin pearmain", "pearmain glass", "glass russet", "codlin russet",
  ] {
    expect tab.count(css(".kinship[data-between='{pair}']")) == 1
  }
}

test "a taste is told only once the apple is picked, and the pickings add up" {
  tab = open_game(first_winter())
  graft(tab, "Ladybird", 5)
  tab.click("Almanac")
  expect tab.count(css(".pomona li")) == 12 and tab.count(css(".pomona .taste")) == 0

  tab.click("Backyard")
  grow(tab)
  tab.click("On to winter")
  grow(tab)
  tab.click("Almanac")
  expect tab.texts(css(".pomona .taste")) == ["Two bites of wild strawberry, and it's gone."]
  expect tab.texts(css(".pomona [data-variety=ladybird] small")) == ["2 apples picked"]
}

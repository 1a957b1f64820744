import test_tabs { css, open_tab, wait }
import ./page_helpers { first_winter, graft, grow, marker, open_game, tend }

with test_tabs

test "advice is only a plan until it's taken" {
  tab = open_game(first_winter())
  tab.click("Ask a neighbor")
  expect tab.is_visible("4 days left") and tab.has_text(css(".effects"), "will bear")
  tab.click("Do it (1 day)")
  expect tab.is_visible("3 days left") and tab.is_visible("1 of 12 will bear this year")
}

test "unused twigs are pointed out before the winter ends" {
  tab = open_game(first_winter())
  graft(tab, "Satchel", 5)
  tab.click("Grow until autumn")
  expect tab.is_visible("You haven't grafted Lamplighter and Ladybird.")
  tab.click("Keep working")
  expect tab.is_visible("3 days left")

  graft(tab, "Lamplighter", 15)
  graft(tab, "Ladybird", 16)
  tab.click("Grow until autumn")
  expect tab.is_visible("Spring, year 1")
}

test "unused twigs are pointed out only while there's a day left to graft them" {
  tab = open_game(first_winter())
  for place in [10, 11, 14] { tend(tab, place, "Prune") }
  tab.click("Grow until autumn")
  expect tab.is_visible("You haven't grafted Lamplighter, Satchel and Ladybird.")
  tab.click("Keep working")

  tend(tab, 15, "Prune")
  tab.click("Grow until autumn")
  expect tab.is_visible("Spring, year 1") and not tab.is_visible("Grow anyway")
}

test "a tip that's about to wither is pointed out" {
  tab = open_game(first_winter())
  graft(tab, "Ladybird", 10)
  grow(tab)
  tab.click("On to winter")
  tab.click("Grow until autumn")
  expect tab.has_text(css("dialog"), "A starving tip of Ladybird will wither.")
}

test "a tip's first starving summer isn't said to wither it" {
  tab = open_game(first_winter())
  graft(tab, "Ladybird", 10)
  expect tab.attribute(marker(10), "aria-label") == "Ladybird tip A11: 1 sap, starving"
  tab.click("Grow until autumn")
  expect tab.is_visible("You haven't grafted Lamplighter and Satchel.")
}

test "a double click doesn't skip a winter" {
  tab = open_game(first_winter())
  grow(tab)
  tab.double_click("On to winter")
  wait(3s)
  expect tab.texts(css(".notebook h2")) == ["Winter, year 2 of 12"]
}

test "an answer about one winter doesn't end the next" {
  tab = open_game(first_winter())
  tab.click("Grow until autumn")
  other = open_tab("/")
  grow(other)
  other.click("On to winter")
  tab.click("Grow anyway")
  wait(3s)
  expect tab.texts(css(".notebook h2")) == ["Winter, year 2 of 12"]
}

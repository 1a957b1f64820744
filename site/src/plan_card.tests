import test_tabs { css }
import ./page_helpers { first_winter, grow, lean_ladybird, marker, open_game }

with test_tabs

test "a first lean summer is only called starving" {
  tab = open_game(first_winter())
  tab.click("Pick up Ladybird")
  tab.click(marker(4))
  expect tab.texts(css(".effects li")) == ["Ladybird will starve 3/7"]
  expect not tab.has_text(css(".note-card"), "wither")
}

test "a plan says that its graft will kill the tip beside it" {
  tab = open_game(lean_ladybird(11))
  expect tab.texts(marker(11)) == ["4/7"]
  tab.click("Pick up Thunderhead")
  tab.click(marker(10))
  expect tab.texts(css(".effects li"))
    == ["Ladybird at A12 will wither 3/7", "Thunderhead will bear 5/5"]
  expect not tab.has_text(css(".note-card"), "starve") and tab.count(css(".slight")) == 0

  tab.click("Do it (1 day)")
  grow(tab)
  tab.click("On to winter")
  expect tab.count(marker(11)) == 0
}

test "it says so even if the variety has a better-fed tip" {
  var game = lean_ladybird(11)
  expect game.work(:graft(15, :ladybird, none))
  tab = open_game(game)
  expect tab.texts(marker(15)) == ["5/7"]
  tab.click("Pick up Thunderhead")
  tab.click(marker(10))
  expect tab.texts(css(".effects li"))
    == ["Ladybird at A12 will wither 3/7", "Thunderhead will bear 5/5"]
}

test "a plan says that its pruning saves a tip" {
  tab = open_game(lean_ladybird(4))
  expect tab.texts(marker(4)) == ["3/7"]
  tab.click(marker(2))
  tab.click("Prune")
  expect tab.texts(css(".effects li")) == ["Ladybird at A1 is saved 6/7"]
  expect tab.is_visible("Sap at the best-fed tips: Ladybird\u{a0}+3.")
}

test "a dying tip that's cut off, or grafted over with its own wood, isn't saved or withering" {
  tab = open_game(lean_ladybird(4))
  tab.click(marker(4))
  tab.click("Prune")
  expect tab.texts(css(".effects li")) == ["Ladybird loses its last tip"]
  tab.click("Never mind")

  tab.click("Take a cutting of Ladybird")
  tab.click(marker(4))
  expect tab.is_visible("Do it (1 day)") and tab.count(css(".effects li")) == 0
}

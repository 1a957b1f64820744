import test_tabs { css, open_tab }
import ./page_helpers { first_winter, marker, open_game, tend }

with test_tabs

test "a planned job shows on the tree, and costs nothing until it's done" {
  tab = open_game(first_winter())
  tab.click(marker(4))
  tab.click("Prune")
  expect tab.is_visible("Plain fork A1 comes off, with the 2 branches on it.")
  expect tab.count(css("path.ghost")) == 3 and tab.is_disabled("Grow until autumn")

  // The limb now pulls 7 × 8 out of 268, and has one tip to give that to.
  expect tab.texts(marker(5)) == ["16/4"]
  tab.click("Never mind")
  expect tab.texts(marker(5)) == ["12/4"] and tab.is_visible("4 days left")
}

test "tying a tip down feeds its neighbor, and untying it takes another day" {
  tab = open_game(first_winter())
  tend(tab, 5, "Tie down")

  // The fork's 21 units now go by 8 × 5 and 6 × 5.
  expect tab.texts(marker(4)) == ["12"] and tab.texts(marker(5)) == ["9/4"]
  expect tab.count(css(".stone")) == 1
  tend(tab, 5, "Untie")
  expect tab.count(css(".stone")) == 0 and tab.is_visible("2 days left")
  expect tab.texts(css(".diary li")) == ["Tie down A2", "Untie A2"]
}

test "after four jobs there are no more, until one is undone, even after a reload" {
  tab = open_game(first_winter())
  for place in [10, 11, 14, 15] { tend(tab, place, "Prune") }
  tab.click(marker(5))
  expect tab.is_disabled("Prune") and tab.is_disabled("Tie down")
  tab.reload()
  tab.click("Undo")
  expect tab.is_visible("1 day left") and tab.count(marker(15)) == 1 and tab.count(marker(14)) == 0
}

test "a plan is dropped when another tab cuts off its branch" {
  tab = open_game(first_winter())
  tab.click(marker(10))
  tab.click("Tie down")
  other = open_tab("/")
  tend(other, 4, "Prune")
  expect not tab.is_visible("Do it (1 day)")
  expect tab.texts(css(".diary li")) == ["Prune A1"]
}

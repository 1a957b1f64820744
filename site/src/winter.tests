import test_tabs { css, open_tab }
import ./helpers { first_winter, winter_after_advice }
import ./page_helpers { graft, marker, open_game, tend }

with test_tabs

test "a planned job shows on the tree, and costs nothing until it's done" {
  tab = open_game(first_winter())
  tab.click(marker(4))
  tab.click("Prune")
  expect tab.is_visible("Plain fork A1 comes off, with the 2 branches on it.")
  expect tab.count(css("path.ghost")) == 3 and tab.is_disabled("Grow until autumn")

  // The limb now pulls 7 × 8 out of 268, and has one tip to give that to.
  expect tab.texts(marker(5)) == ["16/4"]
  tab.click("Never mind")
  expect tab.texts(marker(5)) == ["12/4"] and tab.is_visible("4 days left")
}

test "tying a tip down feeds its neighbor, and untying it takes another day" {
  tab = open_game(first_winter())
  tend(tab, 5, "Tie down")

  // The fork's 21 units now go by 8 × 5 and 6 × 5.
  expect tab.texts(marker(4)) == ["12"] and tab.texts(marker(5)) == ["9/4"]
  expect tab.count(css(".stone")) == 1
  tend(tab, 5, "Untie")
  expect tab.count(css(".stone")) == 0 and tab.is_visible("2 days left")
  expect tab.texts(css(".diary li")) == ["Tie down A2", "Untie A2"]
}

test "after four jobs there are no more, until one is undone, even after a reload" {
  tab = open_game(first_winter())
  for place in [10, 11, 14, 15] { tend(tab, place, "Prune") }
  tab.click(marker(5))
  expect tab.is_disabled("Prune") and tab.is_disabled("Tie down")
  tab.reload()
  tab.click("Undo")
  expect tab.is_visible("1 day left") and tab.count(marker(15)) == 1 and tab.count(marker(14)) == 0
}

test "a plan is dropped when another tab cuts off its branch" {
  tab = open_game(first_winter())
  tab.click(marker(10))
  tab.click("Tie down")
  other = open_tab("/")
  tend(other, 4, "Prune")
  expect not tab.is_visible("Do it (1 day)")
  expect tab.texts(css(".diary li")) == ["Prune A1"]
}

test "the heading has this year's weather and sap, and a spent sun for each job" {
  tab = open_game(winter_after_advice(2, 3))
  expect tab.is_visible("A wet summer is coming, with 124 sap.") and tab.texts(marker(0)) == ["124"]
  expect tab.count(css(".days .spent")) == 0
  tend(tab, 1, "Prune")
  expect tab.count(css(".days .spent")) == 1
}

test "the markers and the shelf tell a bearing tip from a hungry and a starving one" {
  var game = first_winter()
  expect game.work(:graft(15, :ladybird, none)) and game.work(:graft(10, :lamplighter, none))
  expect game.work(:graft(11, :satchel, none))
  tab = open_game(game)

  // A1 divides 8 units by 5 × 3 and 7 × 7, and B1 divides 17 by 6 × 8 × 100 and 3 × 9 × 80.
  expect [10, 11, 15].map(place => tab.texts(marker(place))) == [["1/6"], ["6/5"], ["5/7"]]
  for (place, variety, health) in [
    (10, "lamplighter", "starving"), (11, "satchel", "fruiting"), (15, "ladybird", "hungry"),
  ] {
    expect tab.attribute(css(".marker[data-place='{place}'] .gauge"), "data-health") == health
    expect tab.attribute(css(".shelf [data-variety={variety}] .fed"), "data-health") == health
  }
}

test "a twig is put down when another tab grafts it, and a card closes when its branch goes" {
  tab = open_game(first_winter())
  other = open_tab("/")
  tab.click("Pick up Satchel")
  graft(other, "Satchel", 5)
  expect tab.count(css(".note-card")) == 0

  tab.click(marker(10))
  expect tab.count(css(".note-card")) == 1
  tend(other, 4, "Prune")
  expect tab.count(css(".note-card")) == 0
}

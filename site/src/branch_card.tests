import test_tabs { css }
import ./page_helpers { first_winter, marker, open_game }

with test_tabs

// The limbs pull 10 × 8, 12 × 11 and 10 × 8, which is 292 in all.
test "the markers show the sap at each fork and tip" {
  tab = open_game(first_winter())
  expect tab.texts(css(".marker .fork")) == ["80", "21", "36", "21", "8", "17", "18", "14"]
  expect tab.texts(css(".marker .gauge"))
    == ["12/4", "6/4", "2/4", "5/4", "8/4", "9/4", "10/4", "7/4", "8/4", "5/4"]
}

test "a branch's card shows how its fork is divided" {
  tab = open_game(first_winter())
  tab.click(marker(5))
  expect tab.texts(css(".prospects"))
    == ["It will get 12 sap, and bear 3 apples at 4 each. It's so well fed that it will sprout."]
  expect tab.is_visible("The fork below divides 21 sap")
  expect tab.texts(css(".shares b")) == ["8", "12"]
  expect tab.texts(css(".shares small"))
    == ["vigor 8 × height 5 × join 100%", "vigor 6 × height 9 × join 100%"]
  expect tab.attribute(css(".shares .chosen .bar span"), "style")?.contains("width: 57%") == true
  expect tab.is_visible("Sap comes in whole units, so 1 stays in the wood.")

  tab.click(marker(10))
  expect tab.texts(css(".prospects")) == ["It will get 2 sap, which is 2 short of an apple."]
}

test "the keyboard opens a card, and Escape or a second press closes it" {
  tab = open_game(first_winter())
  tab.press_in(marker(0), "enter")
  expect tab.is_visible("The roots will send up 80 sap.")
  tab.press("escape")
  expect tab.count(css(".prospects")) == 0
  tab.press_in(marker(4), "space")
  expect tab.count(css(".prospects")) == 1
  tab.press_in(marker(4), "space")
  expect tab.count(css(".prospects")) == 0
}

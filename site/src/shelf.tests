import test_tabs { css }
import ./helpers { first_winter }
import ./page_helpers { marker, open_game }

with test_tabs

test "the three wishes have hearts" {
  tab = open_game(first_winter())
  expect tab.texts(css(".shelf li:has(.wish) .label")) == ["Inkwell", "Rosewater", "Hoarfrost"]
}

test "the shelf follows a plan, and goes back when it's dropped" {
  tab = open_game(first_winter())
  tab.click("Pick up Ladybird")
  tab.click(marker(5))
  expect tab.is_visible("1 of 12 will bear this year") and tab.texts(css(".shelf .fed")) == ["7/7"]
  tab.click("Never mind")
  expect tab.is_visible("0 of 12 will bear this year") and tab.count(css(".shelf .fed")) == 0
}

test "a narrow window still says what the hearts mean" {
  tab = open_game(first_winter())
  tab.resize(700, 800)
  expect tab.is_visible("You most want to taste these")
}

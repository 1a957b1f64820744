import test_tabs { css, open_tab, wait }
import ./page_helpers { end_winter, first_winter, grow, open_game }

with test_tabs

test "the first tree is drawn, and is all plain wood" {
  tab = open_tab("/")
  expect tab.count(css("[data-wood]")) == 18 and tab.count(css("[data-wood=plain]")) == 18
}

test "the tree blossoms, and then bears" {
  tab = open_game(first_winter())
  end_winter(tab)
  expect tab.count(css(".blossom")) == 1 and tab.count(css(".fruit")) == 0
  wait(3s)
  expect tab.count(css(".blossom")) == 0 and tab.count(css(".fruit")) == 1
}

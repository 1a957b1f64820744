import test_tabs { css, open_tab }
import ./page_helpers { first_winter, marker, open_game, tend }

with test_tabs

test "a plan that another tab closed stays closed when that tab's move is undone" {
  tab = open_game(first_winter())
  tab.click(marker(4))
  tab.click("Prune")
  other = open_tab("/")
  tend(other, 1, "Prune")
  other.click("Undo")
  expect tab.count(css(".note-card")) == 0 and tab.is_visible("4 days left")
}

import json
import test_tabs { css, open_blank_tab, open_tab, wait }
import ./helpers
import ./page_helpers { end_winter, first_winter, marker, open_game }

with test_tabs

test "the first tree is drawn, and is all plain wood" {
  tab = open_tab("/")
  expect tab.count(css("[data-wood]")) == 18 and tab.count(css("[data-wood=plain]")) == 18
}

test "the tree blossoms, and then bears" {
  tab = open_game(first_winter())
  end_winter(tab)
  expect tab.count(css(".blossom")) == 1 and tab.count(css(".fruit")) == 0
  wait(3s)
  expect tab.count(css(".blossom")) == 0 and tab.count(css(".fruit")) == 1
}

test "every page fits a phone, where a finger can graft" {
  tab = open_blank_tab()
  tab.add_touch_screen()
  tab.resize(360, 740)
  tab.store(:local, "game", json.encode(helpers.advised_game(2, 4)))
  tab.visit("/")
  for part in ["Album", "Almanac", "Backyard", "On to winter"] {
    tab.tap(part)
    expect not tab.overflows_horizontally(css("html"))
  }

  tab.tap("Pick up Satchel")
  tab.tap(marker(10))
  tab.tap("Do it (1 day)")
  expect tab.texts(css(".diary li")) == ["Graft Satchel at A11"]
}

test "a branch can still be chosen when the picture is zoomed in" {
  tab = open_game(first_winter())
  tab.click("Zoom in")
  wait(1s)
  tab.click(marker(2))
  expect tab.texts(css(".note-card h3")) == ["Plain fork B"]
}

test "random clicking never breaks the page" {
  set_time_limit(120s)

  var game = helpers.advised_game(2, each(0, 4))
  game.begin_winter()
  open_game(game).run_random_steps(120)
}

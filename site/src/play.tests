import json
import test_tabs { css, open_tab, wait }
import ./helpers { advised_game }
import ./page_helpers { first_winter, open_game, tend }

with test_tabs

test "a yes about one tree doesn't throw away the next" {
  tab = open_game(advised_game(2, 2))
  tab.click("New tree")
  other = open_tab("/")
  other.click("New tree")
  other.click("Start again")
  tend(other, 4, "Prune")
  tab.click("Start again")
  expect other.texts(css(".diary li")) == ["Prune A1"]
}

test "a tab that slept through four years doesn't throw them away unasked" {
  tab = open_game(first_winter())
  played = json.encode(advised_game(1, 4))
  tab.store(:local, "game", played, is_heard: false)
  tab.click("New tree")
  expect tab.stored(:local, "game") == played
}

test "a tab that slept through one winter doesn't end the next" {
  var game = first_winter()
  for place in [10, 11, 14, 15] { expect game.work(:prune(place)) }
  tab = open_game(game)
  game.ripen()
  game.begin_winter()
  tab.store(:local, "game", json.encode(game), is_heard: false)
  tab.click("Grow until autumn")
  wait(3s)
  expect tab.texts(css(".notebook h2")) == ["Winter, year 2 of 12"]
}

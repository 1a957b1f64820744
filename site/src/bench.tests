import json
import test_tabs { css, open_tab }
import ./helpers { first_winter, play_year }
import ./page_helpers { marker, open_game, tend }

with test_tabs

test "a plan that another tab closed stays closed when that tab's move is undone" {
  tab = open_game(first_winter())
  tab.click(marker(4))
  tab.click("Prune")
  other = open_tab("/")
  tend(other, 1, "Prune")
  other.click("Undo")
  expect tab.count(css(".note-card")) == 0 and tab.is_visible("4 days left")
}

test "whatever closes a card, it stays closed when it would make sense again" {
  set_time_limit(120s)

  tab = open_game(first_winter())
  steps: List<Text> = each(
    [marker(4)].list(),
    [marker(4), "Prune"],
    ["Pick up Satchel"],
    ["Pick up Satchel", marker(4)],
  )

  for step in steps { tab.click(step) }
  expect tab.count(css(".note-card")) == 1

  // Another tab uses up the branch and the twig, or ends the winter. Then both are to be had again.
  var closing = first_winter(), opening = first_winter()
  if each(true, false) {
    expect closing.work(:graft(1, :satchel, none))
  } else {
    closing.ripen()
    play_year(edit opening, [])
  }

  is_hidden = each(false, true)
  if is_hidden { tab.hide() }
  for game in [closing, opening] { tab.store(:local, "game", json.encode(game)) }
  if is_hidden { tab.show() }
  expect tab.count(css(".note-card")) == 0 and tab.is_visible("4 days left")
}

test "a plan that's still possible outlasts another tab's move" {
  tab = open_game(first_winter())
  tab.click(marker(4))
  tab.click("Prune")
  tend(open_tab("/"), 2, "Prune")
  expect tab.texts(css(".note-card h3")) == ["Prune A1"] and tab.is_visible("3 days left")
}

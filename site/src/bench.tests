import json
import test_tabs { css, open_tab }
import ./helpers { first_winter, play_year, well_fed_winter }
import ./page_helpers { marker, open_game, tend }

with test_tabs

test "a twig on the trunk is refused with the reason, and stays in the hand" {
  tab = open_game(well_fed_winter())
  tab.click("Pick up Moonglass")
  tab.click(marker(0))
  expect tab.is_visible("The trunk stays as it is. Choose a branch.")
  expect tab.is_visible("Where does Moonglass go?") and tab.is_visible("4 days left")
}

test "a twig that needs a bridge which the gardener lacks is refused, and the bridge is named" {
  var game = first_winter()
  play_year(edit game, [:graft(2, :lamplighter, none), :graft(5, :satchel, none)])
  tab = open_game(game)
  tab.click("Pick up Moonglass")
  expect tab.texts(marker(6)) == ["×"]
  tab.click(marker(6))
  expect tab.is_visible(
    "Moonglass won't take on Lamplighter without a Pearmain bridge, and you have none."
  )
  expect not tab.is_visible("Do it (1 day)")
}

test "a plan that another tab closed stays closed when that tab's move is undone" {
  tab = open_game(first_winter())
  tab.click(marker(4))
  tab.click("Prune")
  other = open_tab("/")
  tend(other, 1, "Prune")
  other.click("Undo")
  expect tab.count(css(".note-card")) == 0 and tab.is_visible("4 days left")
}

test "whatever closes a card, it stays closed when it would make sense again" {
  set_time_limit(120s)

  tab = open_game(first_winter())
  steps: List<Text> = each(
    [marker(4)].list(),
    [marker(4), "Prune"],
    ["Pick up Satchel"],
    ["Pick up Satchel", marker(4)],
  )

  for step in steps { tab.click(step) }
  expect tab.count(css(".note-card")) == 1

  // Another tab uses up the branch and the twig, or ends the winter. Then both are to be had again.
  var closing = first_winter(), opening = first_winter()
  if each(true, false) {
    expect closing.work(:graft(1, :satchel, none))
  } else {
    closing.ripen()
    play_year(edit opening, [])
  }

  is_hidden = each(false, true)
  if is_hidden { tab.hide() }
  for game in [closing, opening] { tab.store(:local, "game", json.encode(game)) }
  if is_hidden { tab.show() }
  expect tab.count(css(".note-card")) == 0 and tab.is_visible("4 days left")
}

test "a plan that's still possible outlasts another tab's move" {
  tab = open_game(first_winter())
  tab.click(marker(4))
  tab.click("Prune")
  tend(open_tab("/"), 2, "Prune")
  expect tab.texts(css(".note-card h3")) == ["Prune A1"] and tab.is_visible("3 days left")
}

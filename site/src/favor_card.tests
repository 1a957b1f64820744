import json
import test_tabs { BrowserTab, css, open_tab }
import ./helpers { first_winter, seventh_winter, third_winter }
import ./page_helpers { do_job, grow, marker, open_game, open_saved, plan, purse }

with test_tabs

const hand = "Buy a helping hand"
const compost = "Buy compost"

fn tallies(tab: BrowserTab) -> List<Text> { tab.texts(css(".requests .outcome b")) }

test "in the first winter nothing can be bought, and the page says why" {
  tab = open_game(first_winter())
  expect purse(tab) == "4 days left, 0 favors, 80 sap"
  expect tab.is_disabled(hand) and tab.is_disabled(compost)
  expect tab.texts(css(".help small")) == ["You have no favors.", "You have no favors."]
}

test "compost feeds the forecast at once, and then the harvest, the growth and the album" {
  tab = open_game(third_winter())
  expect purse(tab) == "4 days left, 2 favors, 112 sap" and tallies(tab) == ["2 of 3", "1 of 2"]
  tab.click(compost)
  expect purse(tab) == "4 days left, 1 favor, 124 sap" and tallies(tab) == ["3 of 3", "1 of 2"]
  plan(tab, :prune(35))
  expect tab.texts(marker(0)) == ["124"]
  tab.click("Never mind")
  tab.click(compost)
  expect purse(tab) == "4 days left, 0 favors, 136 sap" and tallies(tab) == ["3 of 3", "2 of 2"]
  expect tab.is_disabled(compost)
  expect tab.texts(css(".help small")) == ["You have no favors.", "Only two loads a winter."]

  grow(tab)
  tab.reload()
  tab.click("Album")
  expect tab.is_visible("Autumn, year 3")
  expect tab.is_visible("Satchel × 3") and tab.is_visible("Lamplighter × 2")
  for step in ["Backyard", "On to winter"] { tab.click(step) }
  expect purse(tab) == "4 days left, 2 favors, 124 sap"
  expect tab.name_of(marker(14)).starts_with("Plain fork B11")
  expect tab.texts(css(".requests .asked b")) == ["Ladybird", "Lamplighter"]
  expect tallies(tab) == ["0 of 1", "1 of 2"]
}

test "a hand gives a fifth day, is listed with the jobs, and is undone with them" {
  tab = open_game(third_winter())
  for place in [12, 14, 17, 9] { do_job(tab, :tie(place)) }
  tab.click(hand)
  expect purse(tab) == "1 day left, 1 favor, 112 sap" and tab.count(css(".days svg")) == 5
  expect tab.is_disabled(hand) and tab.is_visible("Only one a winter.")
  do_job(tab, :graft(19, :thunderhead, none))
  expect tab.texts(css(".diary li"))[3..]
    == ["Tie down C2", "A helping hand (1 favor)", "Graft Thunderhead at C12"]

  for _ in 0..2 { tab.click("Undo") }
  expect purse(tab) == "0 days left, 2 favors, 112 sap" and tab.count(css(".stone")) == 4
  tab.click(hand)
  do_job(tab, :graft(19, :thunderhead, none))
  grow(tab)
  tab.reload()
  expect tab.is_visible("Autumn, year 3")
  tab.click("On to winter")
  expect tab.is_visible("4 days left") and tab.count(css(".days svg")) == 4
}

test "tabs share what's bought" {
  tab = open_game(third_winter())
  tab.click(hand)
  other = open_tab("/")
  expect purse(other) == "5 days left, 1 favor, 112 sap"
  other.click(compost)
  expect purse(tab) == "5 days left, 0 favors, 124 sap"
  tab.click("Undo")
  expect [purse(tab), purse(other)].all(it => it == "5 days left, 1 favor, 112 sap")
}

test "two tabs can't both spend the last favor" {
  var game = third_winter()
  expect game.buy(:compost)
  tab = open_game(game)
  expect game.buy(:compost)
  tab.store(:local, "game", json.encode(game), is_heard: false)
  tab.click(hand)
  expect purse(tab) == "4 days left, 0 favors, 136 sap"
}

test "a game that was saved before there were favors opens with those that it earned" {
  tab = open_saved(seventh_winter)
  expect purse(tab) == "4 days left, 1 favor, 160 sap"
  expect tab.texts(css(".requests .asked b")) == ["Inkwell", "Moonglass"]
  expect tallies(tab) == ["1 of 2", "0 of 1"]
  for step in ["Album", "Year 5"] { tab.click(step) }
  expect tab.texts(css(".requests [data-health=fruiting]"))
    == ["Thunderhead for Big Anders 4 of 4 filled, for a favor"]
}

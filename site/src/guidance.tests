import json
import test_tabs { BrowserTab, css, open_tab, wait }
import ./advice
import ./helpers { first_winter, near_win_in, third_winter, winter_after_advice }
import ./page_helpers {
  ask_button, do_job, graft, grow, keep_box, marker, open_game, plan, purse, saved_game, tend,
}

with test_tabs

test "the welcome moves on after the first job" {
  tab = open_game(first_winter())
  expect tab.texts(css(".welcome p"))[1].starts_with("Pick up a twig to graft it.")
  tend(tab, 10, "Prune")
  expect tab.texts(css(".welcome p"))[1]
    .starts_with("Choose any branch to see what it's up against")
}

test "the welcome is shown only in the first winter, and the key only in the first two" {
  tab = open_game(first_winter())
  for year in 1..=3 {
    expect tab.is_visible(css(".welcome")) == (year == 1)
    expect tab.is_visible(css(".key")) == (year <= 2)
    grow(tab)
    tab.click("On to winter")
  }
}

test "advice is only a plan until it's taken" {
  tab = open_game(first_winter())
  tab.click(ask_button())
  expect tab.is_visible("4 days left") and tab.has_text(css(".effects"), "will bear")
  tab.click("Do it (1 day)")
  expect tab.is_visible("3 days left") and tab.is_visible("1 of 12 will bear this year")
}

test "unused twigs are pointed out before the winter ends" {
  tab = open_game(first_winter())
  graft(tab, "Satchel", 5)
  tab.click("Grow until autumn")
  expect tab.is_visible("You haven't grafted Lamplighter and Ladybird.")
  tab.click("Keep working")
  expect tab.is_visible("3 days left")

  graft(tab, "Lamplighter", 15)
  graft(tab, "Ladybird", 16)
  tab.click("Grow until autumn")
  expect tab.is_visible("Spring, year 1")
}

test "unused twigs are pointed out only while there's a day left to graft them" {
  tab = open_game(first_winter())
  for place in [10, 11, 14] { tend(tab, place, "Prune") }
  tab.click("Grow until autumn")
  expect tab.is_visible("You haven't grafted Lamplighter, Satchel and Ladybird.")
  tab.click("Keep working")

  tend(tab, 15, "Prune")
  tab.click("Grow until autumn")
  expect tab.is_visible("Spring, year 1") and not tab.is_visible("Grow anyway")
}

test "a tip that's about to wither is pointed out" {
  tab = open_game(first_winter())
  graft(tab, "Ladybird", 10)
  grow(tab)
  tab.click("On to winter")
  tab.click("Grow until autumn")
  expect tab.has_text(css("dialog"), "A starving tip of Ladybird will wither.")
}

test "a tip's first starving summer isn't said to wither it" {
  tab = open_game(first_winter())
  graft(tab, "Ladybird", 10)
  expect tab.attribute(marker(10), "aria-label") == "Ladybird tip A11: 1 sap, starving"
  tab.click("Grow until autumn")
  expect tab.is_visible("You haven't grafted Lamplighter and Satchel.")
}

test "a double click doesn't skip a winter" {
  tab = open_game(first_winter())
  grow(tab)
  tab.double_click("On to winter")
  wait(3s)
  expect tab.texts(css(".notebook h2")) == ["Winter, year 2 of 12"]
}

test "an answer about one winter doesn't end the next" {
  tab = open_game(first_winter())
  tab.click("Grow until autumn")
  other = open_tab("/")
  grow(other)
  other.click("On to winter")
  tab.click("Grow anyway")
  wait(3s)
  expect tab.texts(css(".notebook h2")) == ["Winter, year 2 of 12"]
}

// Asks, and returns the price that the button showed and then the suggestion.
fn ask(tab: BrowserTab) -> Text {
  price = tab.texts(css("#ask small"))
  tab.click(ask_button())
  (price + tab.texts(css(".note-card h3"))).join(": ")
}

test "advice costs a favor after the winter's first, and is never given back" {
  tab = open_game(third_winter())
  expect ask(tab) == "free: Graft Thunderhead at A2"
  tab.click("Never mind")
  tab.reload()
  expect ask(tab) == "free: Graft Thunderhead at A2"
  tab.click("Do it (1 day)")
  expect purse(tab) == "3 days left, 2 favors, 112 sap"
  expect ask(tab) == "1 favor: Graft Harlequin at C2" and tab.is_visible("1 favor")
  tab.click("Do it (1 day)")
  expect ask(tab) == "1 favor: Graft Moonglass at B211"
  tab.click("Never mind")
  expect purse(tab) == "2 days left, 0 favors, 112 sap"
  expect ask(tab) == "free: Graft Moonglass at B211"
  tab.click("Close")

  for _ in 0..2 { tab.click("Undo") }
  tab.reload()
  expect purse(tab) == "4 days left, 0 favors, 112 sap" and tab.is_disabled(ask_button())
  expect tab.is_visible("More advice takes a favor, and you have none.")

  grow(tab)
  tab.click("On to winter")
  expect ask(tab).starts_with("free: ")
}

test "asking again is free only while the sap and the tree are as they were" {
  tab = open_game(third_winter())
  _ = ask(tab)
  tab.click("Close")
  prices = ["Buy compost", "Undo", "Buy a helping hand"].map(step => {
    tab.click(step)
    tab.texts(css("#ask small"))[0]
  })

  expect prices == ["1 favor", "free", "free"]

  do_job(tab, :tie(9))
  expect tab.texts(css("#ask small")) == ["1 favor"]
  do_job(tab, :untie(9))
  expect tab.texts(css("#ask small")) == ["free"]
}

test "hearing that no job would help uses up neither a favor nor the free suggestion" {
  var game = third_winter()
  has_asked = each(false, true)
  if has_asked { expect game.pay_for_advice() }
  for limb in 1..=3 { expect game.work(:prune(limb)) }
  tab = open_game(game)
  expect ask(tab) == if has_asked { "1 favor" } else { "free" }
  expect tab.has_text(css(".toast"), "I can't see one job that would help.")
  expect tab.stored(:local, "game") == json.encode(game)
}

test "with no day left there's no advice, until a hand is bought" {
  var game = third_winter()
  for place in [12, 14, 17, 9] { expect game.work(:tie(place)) }
  tab = open_game(game)
  expect tab.is_disabled(ask_button()) and tab.is_visible("There's no day left to follow advice.")
  tab.click("Buy a helping hand")
  expect ask(tab).starts_with("free: Graft")
}

test "a tab that slept through the free suggestion doesn't get another" {
  var game = third_winter()
  tab = open_game(game)
  expect game.pay_for_advice() and game.work(:tie(9))
  tab.store(:local, "game", json.encode(game), is_heard: false)
  expect ask(tab) == "free" and purse(tab) == "3 days left, 2 favors, 112 sap"
  expect ask(tab).starts_with("1 favor: ")
}

test "the neighbor sees a win that takes keeping a fork's branches" {
  tab = open_game(near_win_in(6))
  expect tab.is_visible("3 days left") and tab.is_visible("11 of 12 will bear this year")
  expect ask(tab) == "free: Graft Thunderhead at A1" and tab.is_checked(keep_box)
  tab.click("Do it (1 day)")
  expect tab.texts(css("#ask small")) == ["1 favor"]
  grow(tab)
  expect tab.has_text(css(".last-word"), "It took you 6 years.")
}

test "he thinks of keeping a fork's branches when nothing plainer would help" {
  tab = open_game(near_win_in(2))
  told = ask(tab)
  expect told.ends_with(" at A") or told.ends_with(" at B1")
  expect told.starts_with("free: Graft") and tab.is_checked(keep_box)
}

test "when even that wouldn't help he says so, and it uses up nothing" {
  tab = open_game(near_win_in(3))
  expect ask(tab) == "free" and tab.has_text(css(".toast"), "I can't see one job that would help.")
  expect tab.stored(:local, "game") == json.encode(near_win_in(3))
}

test "while a plain job would help, that's still what he suggests" {
  var game = near_win_in(6)
  game.undo()
  expect ask(open_game(game)) == "free: Prune A11"
}

test "his plan has the bridge and the tick that he means, whatever plan it replaces" {
  // In this second winter, the obvious jobs run out with a day left.
  var game = winter_after_advice(1, 1)
  while advice.best_obvious_job(game) is some(job) { expect game.work(job) }
  tab = open_game(game)

  // At A2 that same bridge is chosen already, from a list in another order.
  plan(tab, :graft(each(1, 5), :lamplighter, none))
  expect ask(tab) == "free: Graft Lamplighter at A"
  expect tab.value("Bridge") == "thunderhead" and tab.is_checked(keep_box)
  tab.click("Do it (1 day)")
  expect saved_game(tab).days.last()?.job == :splice(1, :lamplighter, :thunderhead)
}

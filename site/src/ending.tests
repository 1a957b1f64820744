import test_tabs { css }
import ./advice
import ./garden
import ./helpers { advised_game, first_winter, play_year, winter_after_advice }
import ./page_helpers { do_job, grow, open_game, saved_game, tend }
import ./varieties

with test_tabs

test "a tree can be brought to all twelve through the page alone" {
  set_time_limit(120s)

  tab = open_game(Game(garden.Garden { seed: 2 }))
  for year in 1..=6 {
    if year > 1 { tab.click("On to winter") }
    while advice.suggest(saved_game(tab)) is some(job) { do_job(tab, job) }

    grow(tab)
  }

  expect tab.is_visible("One tree, twelve apples!") and not tab.is_visible("On to winter")
  expect tab.texts(css(".ribbon-together b")) == ["Year 6"] and tab.count(css(".ribbons .won")) == 3
  for variety in varieties.twelve {
    picked = tab.count(css(".fruit [data-apple={variety.name}]"))
    expect picked > 0
      and tab.texts(css(".crate li:has([data-apple={variety.name}]) .count")) == ["× {picked}"]
  }
}

test "a neglected tree ends after twelve years with no ribbon" {
  var neglected = first_winter()
  for _ in 0..11 { play_year(edit neglected, []) }

  tab = open_game(neglected)
  grow(tab)
  expect tab.is_visible("Twelve years have gone by")
  expect tab.texts(css(".ribbons b")) == ["0 of 3", "0 of 12", "0 of 12", "0 of 6"]
  tab.click("Plant another tree")
  tab.click("Start again")
  expect tab.texts(css(".notebook h2")) == ["Winter, year 1 of 12"]
}

test "the last word counts the years of a win, or else all that was ever tasted" {
  expect open_game(advised_game(2, 6)).has_text(css(".last-word"), "It took you 6 years.")

  var felled = winter_after_advice(2, 2)
  for limb in 1..=3 { expect felled.work(:prune(limb)) }
  while not felled.is_over() {
    felled.begin_winter()
    felled.ripen()
  }

  tab = open_game(felled)
  expect tab.has_text(css(".last-word"), "You tasted 4 of the twelve.")
  expect tab.is_visible("0 of 12 bore this year")
}

test "starting again asks first, and declining keeps the tree" {
  tab = open_game(first_winter())
  tend(tab, 4, "Prune")
  tab.click("New tree")
  tab.press("escape")
  expect tab.texts(css(".diary li")) == ["Prune A1"]
  tab.click("New tree")
  tab.click("Start again")
  tab.reload()
  expect tab.is_visible("4 days left")
}

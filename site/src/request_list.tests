import test_tabs { css, wait }
import ./helpers { first_winter, second_winter }
import ./page_helpers { do_job, end_winter, graft, grow, open_game, plan, requests_shown }

with test_tabs

test "the first winter has no requests, and the second has two" {
  tab = open_game(first_winter())
  for (twig, place) in [("Ladybird", 11), ("Satchel", 16), ("Lamplighter", 18)] {
    graft(tab, twig, place)
    expect tab.count(css(".requests")) == 0
  }

  grow(tab)
  expect tab.count(css(".requests")) == 0
  tab.click("On to winter")
  expect requests_shown(tab) == [
    "Lamplighter for Miss Quill 1 of 2 will fall short",
    "Ladybird for the Okafor twins 0 of 1 will fall short",
  ]
}

test "a plan says which requests its job would fill or spoil" {
  tab = open_game(second_winter())
  plan(tab, :prune(10))
  expect tab.texts(css(".swayed li")) == ["Fills the request for Ladybird 1 of 1"]
  tab.click("Do it (1 day)")
  plan(tab, :prune(19))
  expect tab.texts(css(".swayed li")) == ["Fills the request for Lamplighter 2 of 2"]
  tab.click("Do it (1 day)")
  expect tab.texts(css(".requests .outcome")) == ["2 of 2 will be filled", "1 of 1 will be filled"]

  plan(tab, :graft(10, :thunderhead, none))
  expect tab.texts(css(".swayed li")) == ["Spoils the request for Ladybird 0 of 1"]
}

test "a plan is silent on a request that stays filled, or stays short" {
  tab = open_game(second_winter())
  do_job(tab, :prune(10))
  plan(tab, :prune(18))
  expect tab.has_text(css(".effects"), "Lamplighter loses its last tip")
  expect tab.count(css(".swayed")) == 0
}

test "autumn says which requests were filled, and they count for the ribbon" {
  tab = open_game(second_winter())
  for place in [10, 19] { do_job(tab, :prune(place)) }
  grow(tab)
  expect requests_shown(tab) == [
    "Lamplighter for Miss Quill 2 of 2 filled, for a favor",
    "Ladybird for the Okafor twins 1 of 1 filled, for a favor",
  ]
  expect tab.texts(css(".ribbon-requests b")) == ["2 of 6"]

  // The apples that were asked for still count as picked and tasted.
  expect tab.is_visible("Lamplighter × 2") and tab.texts(css(".crate .first .name")) == ["Ladybird"]
  tab.click("On to winter")
  expect tab.is_visible("A wet summer is coming, with 112 sap.")
  expect requests_shown(tab) == [
    "Satchel for Big Anders 2 of 3 will fall short",
    "Lamplighter for Miss Quill 1 of 2 will fall short",
  ]
}

test "each page of the album has its own year's requests, once its harvest has been seen" {
  tab = open_game(second_winter())
  do_job(tab, :prune(10))
  end_winter(tab)
  tab.click("Album")
  expect requests_shown(tab) == []
  wait(3s)
  second: List<Text> = ["1 of 2 missed", "1 of 1 filled, for a favor"]
  expect tab.texts(css(".requests .outcome")) == second

  for step in ["Backyard", "On to winter"] { tab.click(step) }
  grow(tab)
  tab.click("Album")
  expect tab.texts(css(".requests .asked b")) == ["Satchel", "Lamplighter"]
  tab.click("Year 2")
  expect tab.texts(css(".requests .outcome")) == second
}

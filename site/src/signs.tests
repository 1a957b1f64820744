import random
import test_tabs { BrowserTab, css }
import ./helpers {
  careless_game, first_winter, lean_ladybird, places_of, possible_jobs, second_winter,
}
import ./page_helpers { do_job, marker, open_game, open_phone, plan }

with test_tabs

fn signs_shown(tab: BrowserTab) -> List<Text> { tab.texts(css(".sign")) }

test "a plan's branch is named on the tree until the plan closes" {
  tab = open_game(second_winter())
  expect signs_shown(tab) == []
  plan(tab, :prune(10))
  expect signs_shown(tab) == ["A11"]
  tab.click("Do it (1 day)")
  do_job(tab, :prune(19))
  expect signs_shown(tab) == []
  plan(tab, :graft(10, :thunderhead, none))
  expect signs_shown(tab) == ["A11"]
  tab.click("Never mind")
  expect signs_shown(tab) == []
}

test "a tip that its own tie would doom is named once" {
  tab = open_game(lean_ladybird(11))
  plan(tab, :tie(11))
  expect tab.has_text(css(".effects"), "Ladybird at A12 will wither")
  expect signs_shown(tab) == ["A12"]
}

test "a branch's card has its rivals named too" {
  tab = open_game(first_winter())
  tab.click(marker(5))
  expect signs_shown(tab) == ["A2", "A1"]
  tab.click(marker(2))
  expect signs_shown(tab) == ["B", "A", "C"]
  tab.click(marker(0))
  expect signs_shown(tab) == ["trunk"]
}

test "on a phone the name of a doomed tip can be read, and is tied to its marker" {
  tab = open_phone(lean_ladybird(11), 390)
  plan(tab, :graft(10, :thunderhead, none))
  expect signs_shown(tab) == ["A11", "A12"]
  for (name, place) in [("A11", 10), ("A12", 11)] {
    expect tab.bounding_box(css(".sign text", text: name)).height >= 12.0
    expect tab.bounding_box(css(".sign", text: name)).overlaps(tab.bounding_box(marker(place)))
  }
}

// The names of branches among the card's own words. "A" can be an article, if a sentence starts so.
fn names_in_card(tab: BrowserTab) -> List<Text> {
  text = tab.texts(css(".note-card")).join(" ").replace("A stone", "").replace(",", " ")
  words = text.words().list()
  frame.places.map(frame.name).filter(name => words.has(name)).sorted()
}

test "the tree names just the branches that the open card does" {
  set_time_limit(120s)

  game = careless_game(18, 8)
  tab = open_game(game)
  for place in places_of(game.tree()) {
    tab.press_in(marker(place), "enter")
    expect signs_shown(tab).sorted() == names_in_card(tab)
  }

  var jobs = possible_jobs(game), dice = random.new(1), most = 0
  dice.shuffle(edit jobs)
  for job in jobs[..30] {
    tab.press_in("Close", "enter")
    plan(tab, job)
    expect signs_shown(tab).sorted() == names_in_card(tab)
    most = max(most, signs_shown(tab).size)
  }

  expect most >= 2
}

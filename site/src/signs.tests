import random
import test_tabs { BrowserTab, css }
import ./harvest
import ./helpers { careless_game, fullest_tree, possible_jobs, second_winter }
import ./page_helpers { do_job, first_winter, lean_ladybird, marker, open_game, open_phone, plan }
import ./phone_tags

fn signs_shown(tab: BrowserTab) -> List<Text> { tab.texts(css(".sign")) }

test "a plan's branch is named on the tree until the plan closes" with test_tabs {
  tab = open_game(second_winter())
  expect signs_shown(tab) == []
  plan(tab, :prune(10))
  expect signs_shown(tab) == ["A11"]
  tab.click("Do it (1 day)")
  do_job(tab, :prune(19))
  expect signs_shown(tab) == []
  plan(tab, :graft(10, :thunderhead, none))
  expect signs_shown(tab) == ["A11"]
  tab.click("Never mind")
  expect signs_shown(tab) == []
}

test "a tip that its own tie would doom is named once" with test_tabs {
  tab = open_game(lean_ladybird(11))
  plan(tab, :tie(11))
  expect tab.has_text(css(".effects"), "Ladybird at A12 will wither")
  expect signs_shown(tab) == ["A12"]
}

test "a branch's card has its rivals named too" with test_tabs {
  tab = open_game(first_winter())
  tab.click(marker(5))
  expect signs_shown(tab) == ["A2", "A1"]
  tab.click(marker(2))
  expect signs_shown(tab) == ["B", "A", "C"]
  tab.click(marker(0))
  expect signs_shown(tab) == ["trunk"]
}

test "on a phone the name of a doomed tip can be read, and is tied to its marker" with test_tabs {
  tab = open_phone(lean_ladybird(11), 390)
  plan(tab, :graft(10, :thunderhead, none))
  expect signs_shown(tab) == ["A11", "A12"]
  for (name, place) in [("A11", 10), ("A12", 11)] {
    expect tab.bounding_box(css(".sign text", text: name)).height >= 12.0
    expect tab.bounding_box(css(".sign", text: name)).overlaps(tab.bounding_box(marker(place)))
  }
}

// The names of branches among the card's own words. "A" can be an article, if a sentence starts so.
fn names_in_card(tab: BrowserTab) -> List<Text> {
  text = tab.texts(css(".note-card")).join(" ").replace("A stone", "").replace(",", " ")
  words = text.words().list()
  List.filled_by(frame.place_count, frame.name).filter(name => words.has(name)).sorted()
}

test "the tree names just the branches that the open card does" with test_tabs {
  set_time_limit(120s)

  game = careless_game(18, 8)
  tab = open_game(game)
  for place in helpers.places_of(game.tree()) {
    tab.press_in(marker(place), "enter")
    expect signs_shown(tab).sorted() == names_in_card(tab)
  }

  var jobs = possible_jobs(game), dice = random.new(1), most = 0
  dice.shuffle(edit jobs)
  for job in jobs[..30] {
    tab.press_in("Close", "enter")
    plan(tab, job)
    expect signs_shown(tab).sorted() == names_in_card(tab)
    most = max(most, signs_shown(tab).size)
  }

  expect most >= 2
}

test "no sign covers a number, another sign or a tag" {
  (tree, is_small) = (each(careless_game(2, 11).tree(), fullest_tree()), each(false, true))
  summer = harvest.summer(tree, 200)
  branches = limbs.limbs_of(tree)
  numbers = branches.map(limb => tags.square(limb.curve.end, 34.0))
  for fork in 0..frame.fork_count {
    named = branches.filter(limb => frame.below(limb.place) == fork)
    scale = if is_small { phone_tags.scale } else { 1.0 }
    signs = signs_for(named, spots.markers(branches, summer), scale)
    room = signs.flat_map(sign => spots.footprint(sign.knot, sign.area))
    name_tags = if is_small {
      phone_tags.tags_for(branches, summer, true, signs: room)
    } else {
      tags.tags_for(branches, summer, signs: room)
    }

    for i, sign in signs {
      others = numbers + signs[..i].map(earlier => earlier.area) + name_tags.map(tag => tag.area)
      expect tags.crowding(sign.area, others) == 0
    }
  }
}

test "a fork's sign and those of the branches that it can't keep cover no number, nor each other" {
  (tree, scale) = (each(careless_game(2, 11).tree(), fullest_tree()), each(1.0, phone_tags.scale))
  for fork in 1..frame.fork_count {
    if not tree.is_fork(fork) { continue }
    var planned = copy tree
    planned.graft(fork, tree.stock(fork) else never, none)
    branches = limbs.limbs_of(planned)
    numbers = branches.map(limb => tags.square(limb.curve.end, 34.0))
    named = branches.filter(limb => limb.place == fork)
      + limbs.limbs_of(tree).filter(limb => frame.below(limb.place) == fork)
    signs = signs_for(named, spots.markers(branches, harvest.summer(planned, 200)), scale)
    for i, sign in signs {
      expect tags.crowding(sign.area, numbers + signs[..i].map(earlier => earlier.area)) == 0
    }
  }
}

import random
import test_tabs { BrowserTab, css, role, wait }
import ./game { Game }
import ./helpers {
  careless_game, first_winter, lean_ladybird, places_of, possible_jobs, taken_by_summer,
  third_winter,
}
import ./page_helpers { marker, middle_of, open_game, open_phone, plan }

with test_tabs

fn marked(tab: BrowserTab) -> List<Place> {
  frame.places.filter(place => tab.is_visible(css(".marker[data-place='{place}'] .withering")))
}

test "a first lean summer isn't marked" {
  tab = open_game(first_winter())
  tab.click("Pick up Ladybird")
  tab.click(marker(4))
  expect tab.name_of(marker(4)) == "Ladybird tip A1: 3 sap, starving" and marked(tab) == []
}

test "a tip that a plan would kill is marked while the plan is open" {
  tab = open_game(lean_ladybird(11))
  expect marked(tab) == []
  tab.click("Pick up Thunderhead")
  tab.click(marker(10))
  expect marked(tab) == [11]
  expect tab.name_of(marker(11)) == "Ladybird tip A12: 3 sap, starving, will wither"
  tab.click("Never mind")
  expect marked(tab) == []
}

test "a dying tip is marked on a phone too, until a plan would save it" {
  tab = open_phone(lean_ladybird(4), 320)
  expect marked(tab) == [4] and tab.bounding_box(css(".marker .withering")).width >= 10.0
  tab.tap(marker(2))
  tab.tap("Prune")
  expect marked(tab) == []
}

// The tips that are marked, to the eye and to a screen reader, are those that this game's summer
// takes.
fn expect_marks(tab: BrowserTab, game: Game) {
  taken = taken_by_summer(game)
  expect marked(tab) == taken and tab.count(css(".marker[aria-label*=wither]")) == taken.size
  for tip in game.forecast(game.tree()).crops.filter(crop => taken.has(crop.place)) {
    name = "{tip.variety.label} tip {frame.name(tip.place)}"
    expect tab.name_of(marker(tip.place)).ends_with("{name}: {tip.sap} sap, starving, will wither")
  }
}

test "whatever is in hand, the marked tips are just those that the summer takes" {
  set_time_limit(120s)

  // In the first of these a Plain tip is dying, whose marker is offered to every twig.
  (seed, years) = each((2, 8), (18, 8), (21, 4))
  game = careless_game(u32(seed), years)
  dying = taken_by_summer(game)
  expect dying.any(place => game.tree().wood(place) == :plain) == (seed == 2)
  tab = open_game(game)
  expect_marks(tab, game)

  var jobs = possible_jobs(game), dice = random.new(1)
  dice.shuffle(edit jobs)
  outcomes = jobs.map(job => {
    var worked = copy game
    expect worked.work(job)
    (job, worked)
  })

  for changes_marks in [true, false] {
    kind = outcomes.filter(((_, worked)) => (taken_by_summer(worked) != dying) == changes_marks)
    for (job, worked) in kind[..4] {
      plan(tab, job)
      expect_marks(tab, worked)

      // After a graft's plan, this leaves its twig in hand.
      tab.press_in("Never mind", "enter")
      expect_marks(tab, game)
      tab.press("escape")
    }
  }
}

test "the key and the almanac explain the mark" {
  tab = open_game(lean_ladybird(4))
  expect tab.has_text(css(".key"), "A tip that's crossed out in black will wither.")
  tab.click("Almanac")
  expect tab.has_text(css(".lessons"), "will wither in the coming summer is crossed out in black.")
}

test "Enter on a branch only plans the graft" {
  tab = open_game(first_winter())
  tab.click("Pick up Ladybird")
  tab.press_in(marker(1), "enter")
  expect tab.texts(css(".days small")) == ["4 days left"]
  expect tab.is_visible("Plain fork A comes off, with the 4 branches on it.")
}

test "so does Space, however long it's held" {
  tab = open_game(first_winter())
  tab.click("Pick up Ladybird")
  tab.focus(marker(1))
  tab.key_down("space")
  tab.key_repeat("space")
  tab.key_up("space")
  expect tab.texts(css(".days small")) == ["4 days left"]
  expect tab.is_visible("Plain fork A comes off, with the 4 branches on it.")
}

test "a click reaches a branch that another's tooltip covers" {
  tab = open_game(third_winter())
  tab.resize(1366, 768)
  tab.hover(marker(11))
  wait(1s)
  expect tab.texts(role(:tooltip)) == ["Ladybird tip A12: 8 sap, 1 apple"]
  expect tab.bounding_box(role(:tooltip)).overlaps(tab.bounding_box(marker(4)))

  // This is the middle of A1, in the picture's own units.
  tab.point_at(css(".picture"), -245.0, -262.0)
  tab.pointer_down()
  tab.pointer_up()
  expect tab.texts(css(".note-card h3")) == ["Plain fork A1"]
}

test "whichever tooltip is showing, a branch that it covers takes its own click" {
  set_time_limit(120s)

  game = third_winter()
  tab = open_game(game)
  tab.resize(1366, 768)
  tab.set_frame_rate(10)
  places = places_of(game.tree())
  boxes = tab.bounding_boxes(css(".marker .halo"))
  var covered = 0
  for rested in places {
    tab.hover(marker(rested))
    wait(1s)
    tooltip = tab.bounding_box(role(:tooltip))
    under = boxes.find_where(box => tooltip.overlaps(middle_of(box))) else continue
    point = limbs.curve_of(places[under]).end
    tab.point_at(css(".picture"), point.x, point.y)
    tab.pointer_down()
    tab.pointer_up()
    expect tab.texts(css(".note-card h3")) == [words.branch(game.tree(), places[under])]
    tab.press("escape")
    covered += 1
  }

  expect covered >= 10
}

import random
import test_tabs { BrowserTab, css, role }
import ./frame
import ./game { Game }
import ./helpers {
  careless_game, first_winter, lean_ladybird, places_of, play_year, possible_jobs, possible_splices,
  taken_by_summer, third_winter, well_fed_winter, winter_after_advice,
}
import ./page_helpers {
  graft, grow, is_in_sight, marker, markers_shown, open_game, open_phone, plan, saved_game,
}
import ./varieties { Variety, twelve }

with test_tabs

const only_withering = "Ladybird is left with only withering tips"

test "a plan warns of a variety that it would cut off" {
  tab = open_game(first_winter())
  graft(tab, "Ladybird", 5)
  tab.click("Pick up Satchel")
  tab.click(marker(1))
  expect tab.is_visible("Plain fork A comes off, with the 4 branches on it.")
  expect tab.texts(css(".effects li")) == ["Ladybird loses its last tip", "Satchel will bear 13/5"]
}

test "a plan warns that a vigorous twig would rob a delicate one" {
  var game = first_winter()
  expect game.work(:graft(5, :ladybird, none)) and game.work(:graft(4, :lamplighter, none))
  tab = open_game(game)

  // The limb has 18 units. Ladybird pulls 3 × 9 against Lamplighter's 5 × 5, or Satchel's 7 × 5.
  tab.click("Pick up Satchel")
  tab.click(marker(4))
  expect tab.texts(css(".effects li"))
    == ["Lamplighter loses its last tip", "Satchel will bear 10/5"]
  expect tab.is_visible("Sap at the best-fed tips: Ladybird\u{a0}−2.")
}

test "a second, hungrier tip of a variety is no news" {
  tab = open_game(well_fed_winter())
  tab.click("Take a cutting of Lamplighter")
  tab.click(marker(19))
  expect tab.is_visible("None of the twelve would gain or lose sap at its best-fed tip.")
}

test "a plan gives the gravest news first, and a gain with its sign" {
  var game = first_winter()
  expect game.work(:graft(5, :satchel, none)) and game.work(:graft(4, :ladybird, none))
  tab = open_game(game)

  // The limb has 18 units, of which Satchel gets 14. Alone, it would have all of the limb's 16.
  tab.click(marker(4))
  tab.click("Prune")
  expect tab.is_visible("Sap at the best-fed tips: Satchel\u{a0}+2.")
  tab.click("Never mind")
  tab.click("Pick up Lamplighter")
  tab.click(marker(4))
  expect tab.texts(css(".effects li b")) == ["Ladybird", "Lamplighter"]
}

test "a phone opens a plan at its gravest news" {
  tab = open_phone(winter_after_advice(0, 5), 320)
  tab.tap("Take a cutting of Thunderhead")
  tab.tap(marker(1))
  expect is_in_sight(tab, css(".effects li", text: "Bellringer loses its last tip"))
}

test "a first lean summer is only called starving" {
  tab = open_game(first_winter())
  tab.click("Pick up Ladybird")
  tab.click(marker(4))
  expect tab.texts(css(".effects li")) == ["Ladybird will starve 3/7"]
  expect not tab.has_text(css(".note-card"), "wither")
}

test "a plan says that its graft will kill the tip beside it" {
  tab = open_game(lean_ladybird(11))
  expect tab.texts(marker(11)) == ["4/7"]
  tab.click("Pick up Thunderhead")
  tab.click(marker(10))
  expect tab.texts(css(".effects li"))
    == [only_withering, "Ladybird at A12 will wither 3/7", "Thunderhead will bear 5/5"]
  expect not tab.has_text(css(".note-card"), "starve") and tab.count(css(".slight")) == 0
  expect tab.attribute(css(".effects li:first-child"), "data-health") == "starving"

  tab.click("Do it (1 day)")
  grow(tab)
  tab.click("On to winter")
  expect tab.count(marker(11)) == 0
}

test "it says so even if the variety has a better-fed tip" {
  var game = lean_ladybird(11)
  expect game.work(:graft(15, :ladybird, none))
  tab = open_game(game)
  expect tab.texts(marker(15)) == ["5/7"]
  tab.click("Pick up Thunderhead")
  tab.click(marker(10))
  expect tab.texts(css(".effects li"))
    == ["Ladybird at A12 will wither 3/7", "Thunderhead will bear 5/5"]
}

test "a plan says so when it takes a variety's last living tip, and leaves a dying one" {
  var game = lean_ladybird(17)
  play_year(edit game, [:graft(9, :ladybird, none)])
  tab = open_game(game)
  expect tab.texts(marker(17)) == ["5/7"]
  expect tab.name_of(marker(9)) == "Ladybird tip C2: 3 sap, starving, will wither"
  plan(tab, :prune(17))
  expect tab.texts(css(".effects li")) == [only_withering]

  for job in [Job.prune(9), :tie(17), :prune(2)] {
    tab.press_in("Close", "enter")
    plan(tab, job)
    expect not tab.has_text(css(".note-card"), only_withering)
  }

  expect tab.texts(css(".effects li")).has("Ladybird at C2 is saved 6/7")
}

test "a plan says that its pruning saves a tip" {
  tab = open_game(lean_ladybird(4))
  expect tab.texts(marker(4)) == ["3/7"]
  tab.click(marker(2))
  tab.click("Prune")
  expect tab.texts(css(".effects li")) == ["Ladybird at A1 is saved 6/7"]
  expect tab.is_visible("Sap at the best-fed tips: Ladybird\u{a0}+3.")
}

test "a dying tip that's cut off, or grafted over with its own wood, isn't saved or withering" {
  tab = open_game(lean_ladybird(4))
  tab.click(marker(4))
  tab.click("Prune")
  expect tab.texts(css(".effects li")) == ["Ladybird loses its last tip"]
  tab.click("Never mind")

  tab.click("Take a cutting of Ladybird")
  tab.click(marker(4))
  expect tab.is_visible("Do it (1 day)") and tab.count(css(".effects li")) == 0
}

test "a fork's only branch isn't counted" {
  tab = open_game(third_winter())
  plan(tab, each(Job.prune(4), :graft(4, :thunderhead, none)))
  expect tab.texts(css(".purpose")) == ["Plain fork A1 comes off, with the branch on it."]
}

test "a plan says what a tie does, and what untying does" {
  tab = open_game(first_winter())
  plan(tab, :tie(5))
  expect tab.texts(css(".purpose")) == ["A stone halves its height, and stops it from sprouting."]
  tab.click("Do it (1 day)")
  plan(tab, :untie(5))
  expect tab.texts(css(".purpose")) == ["It springs back to its full height, and can sprout again."]
}

test "a plan says how to feed a twig that wouldn't bear, and Escape steps back from it" {
  hint = "To feed it, you could go on to prune or tie down a branch near it."
  tab = open_game(first_winter())
  tab.click("Pick up Ladybird")
  tab.press_in(marker(4), "enter")
  expect tab.is_visible(hint)
  tab.press_in(marker(5), "enter")
  expect tab.texts(css(".note-card h3")) == ["Graft Ladybird at A2"] and not tab.is_visible(hint)

  tab.press("escape")
  expect tab.texts(css(".note-card h3")) == ["Where does Ladybird go?"]
  tab.press("escape")
  expect tab.count(css(".note-card")) == 0 and tab.is_visible("4 days left")
}

test "after a click, Escape brings up the branch's tooltip, which takes the next Escape" {
  tab = open_game(first_winter())
  for step in ["Pick up Ladybird", marker(4), marker(5)] { tab.click(step) }
  for tooltips in [1, 0] {
    tab.press("escape")
    expect tab.is_visible("Where does Ladybird go?") and tab.count(role(:tooltip)) == tooltips
  }

  tab.press("escape")
  expect tab.count(css(".note-card")) == 0 and tab.is_visible("4 days left")
}

test "a plan says that a variety stops bearing" {
  tab = open_game(first_winter())
  graft(tab, "Ladybird", 5)
  plan(tab, :tie(5))
  expect tab.texts(css(".effects li")) == ["Ladybird stops bearing 4/7"]
  expect tab.count(css(".slight")) == 0
}

// README.md gives this as a known limit of the dashed markers.
test "a dashed marker may offer a variety's last living tip, and then the plan warns" {
  var game = lean_ladybird(17)
  play_year(edit game, [:graft(9, :ladybird, none)])
  tab = open_game(game)
  tab.click("Pick up Satchel")
  expect tab.texts(css(".marker[data-place='17'] .offer")) == ["9/5"]
  tab.click(marker(17))
  expect tab.texts(css(".effects li")) == [only_withering, "Satchel will bear 9/5"]
}

fn tips_of(game: Game, variety: Variety) -> List<frame.Place> {
  tree = game.tree()
  places_of(tree).filter(place => tree.is_tip(place) and tree.wood(place) == variety)
}

// What a plan should say of life and death, found by playing the summer with the job and without.
fn played_fates(game: Game, job: Job) -> List<Text> {
  var worked = copy game
  expect worked.work(job)
  (lost_without, lost_with) = (taken_by_summer(game), taken_by_summer(worked))
  var doomed = List<Text>(), saved = List<Text>()
  for tip in worked.forecast(worked.tree()).crops {
    if tip.variety == :plain or job is :graft(site, _, _) and site == tip.place { continue }
    name = "{tip.variety.label} at {frame.name(tip.place)}"
    gauge = "{tip.sap}/{tip.variety.thirst}"
    match (lost_without.has(tip.place), lost_with.has(tip.place)) {
      (false, true) => doomed.push("{name} will wither {gauge}")
      (true, false) => saved.push("{name} is saved {gauge}")
      else => {}
    }
  }

  dying_out = twelve.filter(variety => {
    (without, tips) = (tips_of(game, variety), tips_of(worked, variety))
    without.any(tip => not lost_without.has(tip))
      and not tips.is_empty()
      and tips.all(tip => lost_with.has(tip))
  })

  dying_out.map(variety => "{variety.label} is left with only withering tips") + doomed + saved
}

test "a plan names just the tips that its job really dooms or saves" {
  set_time_limit(120s)

  // These winters have jobs of every kind. In the first, one job can both doom and save.
  (seed, years) = each((18, 8), (2, 6), (21, 4), (46, 4), (66, 6))
  game = careless_game(u32(seed), years)
  var jobs = possible_jobs(game), dice = random.new(1)
  dice.shuffle(edit jobs)

  // Most jobs are of no consequence, so a few are drawn from each kind.
  dying = taken_by_summer(game)
  told = jobs.map(job => (job, played_fates(game, job)))
  tab = open_game(game)
  for kind in [
    told.filter(((_, fates)) => fates.any(fate => fate.contains("will wither"))),
    told.filter(((_, fates)) => fates.any(fate => fate.contains("saved"))),
    told.filter(((job, _)) => dying.has(job.place())),
    told.filter(((_, fates)) => fates.is_empty()),
  ] {
    expect not kind.is_empty()
    for (job, fates) in kind[..min(kind.size, 4)] {
      plan(tab, job)
      lines = tab.texts(css(".effects li"))
      expect lines.filter(line => line.contains("wither") or line.contains("saved")) == fates
      expect lines
        == lines.sorted_by(line => (not line.contains("last tip"), not line.contains("wither")))
      tab.press_in("Close", "enter")
    }
  }
}

// Each branch's wood, sap and fate, and the shelf.
fn tree_shown(tab: BrowserTab) -> List<Text> {
  markers_shown(tab).map(branch => tab.name_of(branch)) + tab.texts(css(".shelf li"))
}

test "a ticked plan shows the tree that it leaves, and the kept tips that it dooms or saves" {
  set_time_limit(120s)

  // These winters have splices of each kind. A kept tip's name starts with its fork's.
  game = careless_game(each(2, 66), 6)
  told = possible_splices(game).map(job => (job, played_fates(game, job)))
  tab = open_game(game)
  for kind in [
    told.filter(((job, fates)) => fates.any(it => it.contains("at {frame.name(job.place())}"))),
    told.filter(((_, fates)) => fates.any(fate => fate.contains("will wither"))),
    told.filter(((_, fates)) => fates.any(fate => fate.contains("saved"))),
  ] {
    expect not kind.is_empty()
    for (job, fates) in kind[..min(kind.size, 2)] {
      plan(tab, job)
      lines = tab.texts(css(".effects li"))
      expect lines.filter(line => line.contains("wither") or line.contains("saved")) == fates
      planned = tree_shown(tab)
      tab.press_in("Do it (1 day)", "enter")
      expect tree_shown(tab) == planned and saved_game(tab).days[0].job == job
      tab.press_in("Undo", "enter")
    }
  }
}

test "a plan warns of only withering tips where the summer really takes the variety's last" {
  set_time_limit(120s)

  // In the first two winters the job dooms the last tips, and in the others it takes them off.
  (seed, years) = each((2, 6), (66, 6), (21, 4), (46, 6))
  game = careless_game(u32(seed), years)
  var fatal = (possible_jobs(game) + possible_splices(game)).filter(
    job => played_fates(game, job).any(fate => fate.contains("only withering"))
  )
  var dice = random.new(1)
  dice.shuffle(edit fatal)
  tab = open_game(game)
  for job in fatal[..4] {
    plan(tab, job)
    lines = tab.texts(css(".effects li"))
    fates = played_fates(game, job)
    expect lines.filter(line => line.contains("wither") or line.contains("saved")) == fates
    expect not lines.any(line => line.starts_with("{fates[0].cut(' ').0} will starve"))
    tab.press_in("Close", "enter")
  }
}

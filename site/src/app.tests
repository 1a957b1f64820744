import random
import test_tabs { BrowserTab, css, open_tab, wait }
import ./frame { Place }
import ./garden { Garden }
import ./helpers {
  advised_game, first_winter, places_of, play_year, third_winter, winter_after_advice,
}
import ./offers
import ./page_helpers {
  ask_button, end_winter, grow, is_in_sight, marker, markers_shown, open_game, open_phone,
  outline_of_focus,
}
import ./varieties { Variety }

with test_tabs

test "the first tree is drawn, and is all plain wood" {
  tab = open_tab("/")
  expect tab.count(css("[data-wood]")) == 18 and tab.count(css("[data-wood=plain]")) == 18
}

test "the tree blossoms, and then bears" {
  tab = open_game(first_winter())
  end_winter(tab)
  expect tab.count(css(".blossom")) == 1 and tab.count(css(".fruit")) == 0
  wait(3s)
  expect tab.count(css(".blossom")) == 0 and tab.count(css(".fruit")) == 1
}

// A first year goes only by the first tree and its twigs. Four of six boughs have forked, and each
// of three twigs is one of two, which makes 15 × 8 kinds. This has one game of each.
fn every_first_winter() -> List<Game> {
  var kinds = Map<(List<Place>, List<Variety>), Game>()
  for seed in 0..1500 {
    game = Game(Garden { seed: u32(seed) })
    kinds[(places_of(game.tree()), game.basket())] = game
  }

  expect kinds.size == 120
  kinds.values()
}

fn green_places(game: Game, twig: Variety) -> List<Place> {
  offers.for_twig(game, twig)
    .filter(offer => offer.crop?.health() == :fruiting)
    .map(offer => offer.place)
}

test "in every kind of garden, the first twig has a green marker, and bears at any of them" {
  set_time_limit(120s)

  for game in every_first_winter() {
    twig = game.basket()[0]
    expect twig is :harlequin | :lamplighter and not green_places(game, twig).is_empty()
    for place in green_places(game, twig) {
      var played = copy game
      play_year(edit played, [offers.best_graft(game, place, twig) else panic("it takes")])
      expect played.tasted() == [twig]
    }
  }
}

test "the first year in README.md goes as it says" {
  set_time_limit(120s)

  seed = each(0..12)
  game = Game(Garden { seed: u32(seed) })
  [twig, second, third] = game.basket() else panic("three twigs come first")
  green = green_places(game, twig)
  tab = open_game(game)
  expect tab.is_visible("4 days left") and tab.texts(marker(0)) == ["80"]
  tab.click(css(".basket button:first-of-type"))
  expect tab.count(css(".offer [data-health=fruiting]")) == green.size
  tab.press_in(marker(green[seed % green.size]), "enter")
  expect tab.texts(css(".effects li"))[0].starts_with("{twig.label} will bear")
  tab.click("Do it (1 day)")
  expect tab.is_visible("3 days left") and tab.is_visible("1 of 12 will bear this year")
  tab.press_in("Grow until autumn", "enter")
  expect tab.is_visible("You haven't grafted {second.label} and {third.label}.")
  tab.press_in("Grow anyway", "enter")
  wait(3s)
  expect tab.texts(css(".crate .first :is(h4, .name)")) == ["First taste", twig.label]
  tab.click("On to winter")
  expect tab.texts(css(".requests .asked b")) == [twig.label]
  expect tab.texts(css(".basket .name"))[..2] == [second.label, third.label]
}

test "every page fits a phone, where a finger can graft" {
  tab = open_phone(advised_game(2, 4), 360)
  for part in ["Album", "Almanac", "Backyard", "On to winter"] {
    tab.tap(part)
    expect not tab.overflows_horizontally(css("html"))
  }

  // The twig is where "On to winter" was, and a tap there at once would be taken for a double tap.
  wait(1s)
  tab.tap("Pick up Satchel")
  tab.tap(marker(10))
  tab.tap("Do it (1 day)")
  expect tab.texts(css(".diary li")) == ["Graft Satchel at A11"]
}

test "a branch can still be chosen when the picture is zoomed in" {
  tab = open_game(first_winter())
  tab.click("Zoom in")
  wait(1s)
  tab.click(marker(2))
  expect tab.texts(css(".note-card h3")) == ["Plain fork B"]
}

test "random clicking never breaks the page" {
  set_time_limit(120s)

  open_game(winter_after_advice(2, each(0, 4))).run_random_steps(120)
}

type Key = enter | space

data Stroke { key: Key, is_held: Bool }

fn Stroke.press_in(self, tab: BrowserTab, target: Str) {
  tab.focus(target)
  tab.key_down(@key.name)
  if @is_held { tab.key_repeat(@key.name) }
  tab.key_up(@key.name)
}

// The branches are drawn apart from the buttons, which they'd otherwise crowd out.
fn controls(tab: BrowserTab, with_branches: Bool) -> List<Text> {
  if tab.count(css("dialog[open]")) > 0 { return ["Grow anyway", "Keep working"] }
  branches = markers_shown(tab)
  if with_branches and not branches.is_empty() { return branches }
  buttons = ".notebook button:enabled"
  tab.texts(css(buttons)).map(text => css(buttons, text: text))
}

test "a key on any control does just what a click does" {
  set_time_limit(120s)

  stroke = Stroke { key: each(Key.enter, :space), is_held: each(false, true) }
  mouse = open_game(first_winter())
  keyboard = open_game(first_winter(), browser: "keyboard")
  var dice = random.new(1)
  for _ in 0..80 {
    targets = controls(mouse, dice.below(3) == 0)
    target = targets[dice.below(targets.size)]
    mouse.click(target)
    stroke.press_in(keyboard, target)
    wait(3s)
    expect keyboard.texts(css(".notebook")) == mouse.texts(css(".notebook"))
  }
}

// The picture is left out, since on a phone it's meant to run to the window's edges.
fn expect_fit(tab: BrowserTab) {
  inner =
    ":is(.notebook, .shelf, .almanac) :is(div, section, header, footer, ul, ol, li, p, button)"
  expect not tab.overflows_horizontally(css("html, {inner}"))
}

test "on every screen and at every width, nothing is wider than its box" {
  set_time_limit(120s)

  tab = open_phone(advised_game(0, 5), each(320, 360, 390, 768, 1024))
  expect_fit(tab)
  for control in [
    "Album", "Almanac", "Backyard", "On to winter", marker(4), "Close",
    "Take a cutting of Thunderhead", marker(1),
  ] {
    tab.tap(control)
    expect_fit(tab)
  }

  tab.type("Bridge", "Lamplighter (join 64%)")
  expect_fit(tab)
}

test "every plan and every harvest opens at its heading, whatever the window" {
  set_time_limit(120s)

  (width, height) = each((320, 568), (390, 740), (740, 360), (768, 1024), (1280, 600))
  tab = open_phone(winter_after_advice(0, 4), width, height: height)
  for steps in [
    [ask_button()].list(),
    [marker(1), "Prune"],
    ["Take a cutting of Ladybird", marker(2)],
  ] {
    for step in steps { tab.tap(step) }
    expect is_in_sight(tab, css(".note-card h3"), window_height: height)
    expect tab.is_focused("Do it (1 day)")
    tab.tap("Close")
  }

  grow(tab)
  expect is_in_sight(tab, css(".notebook h2"), window_height: height)
  expect tab.is_focused("On to winter")
  tab.reload()
  expect is_in_sight(tab, css(".notebook h2"), window_height: height)
}

test "a keyboard can reach every tooltip" {
  tab = open_game(advised_game(0, 5))
  for control in ["Album", "Almanac", "Backyard", "On to winter", marker(4), "Prune"] {
    tab.click(control)
    expect tab.count(css("[data-tip]:not(button, [tabindex='0'])")) == 0
  }

  expect tab.count(css("[data-tip]")) > 0
}

test "the page's style sheet takes the ring from nothing that Tab reaches" {
  set_time_limit(120s)

  tab = open_game(advised_game(1, 1))
  for control in ["Album", "Almanac", "Backyard", "On to winter", ask_button()] {
    tab.click(control)
    for _ in 0..tab.count(css("button, select, [tabindex]")) {
      tab.press("tab")
      expect outline_of_focus(tab) != "none"
    }
  }
}

test "with requests, purchases and a reason for each refusal, nothing is wider than its box" {
  set_time_limit(120s)

  tab = open_phone(third_winter(), each(320, 390, 1024))
  for control in [
    "Buy a helping hand", "Buy compost", ask_button(), "Do it (1 day)", marker(16), "Prune",
  ] {
    wait(1s)
    tab.tap(control)
    expect_fit(tab)
  }

  expect tab.is_disabled(ask_button()) and tab.count(css(".swayed")) == 1
}

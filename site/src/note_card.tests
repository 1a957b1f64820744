import random
import test_tabs { BrowserTab, css, wait }
import ./helpers { lean_ladybird, third_winter }
import ./page_helpers {
  ask_button, is_in_sight, keep_box, marker, markers_shown, middle_of, open_game, open_phone, plan,
  saved_game,
}

with test_tabs

fn heading(text: Str) -> Text { css(".note-card h3", text: text) }

fn scroll_to_shelf(tab: BrowserTab) {
  tab.scroll_by(css(".shelf ul"), 0.0, 2000.0)
  wait(1s)
}

test "a branch's card opens in sight on a scrolled phone, a sideways one and a small window" {
  set_time_limit(120s)

  (width, height) = each((390, 664), (844, 340), (800, 600))
  is_mouse = width == 800
  tab = if is_mouse { open_game(third_winter()) } else { open_phone(third_winter(), width) }
  tab.resize(width, height)
  if width == 390 { tab.scroll_by(css(".cuttings"), 0.0, 200.0) }
  if is_mouse { tab.click(marker(14)) } else { tab.tap(marker(14)) }
  for part in [heading("Plain tip B11"), "Prune", "Tie down"] {
    expect is_in_sight(tab, part, window_height: height)
  }

  tab.click("Close")
  wait(1s)
  tab.double_click(marker(14))
  expect tab.is_visible("4 days left")
}

test "a plan that replaces another opens at its heading, and a tick leaves it there" {
  tab = open_phone(third_winter(), 390, height: 664)
  tab.tap("Take a cutting of Ladybird")
  tab.tap(marker(14))
  scroll_to_shelf(tab)
  tab.tap(marker(2))
  expect is_in_sight(tab, heading("Graft Ladybird at B"), window_height: 664)
  expect is_in_sight(tab, keep_box, window_height: 664)

  unticked = tab.bounding_box(keep_box)
  tab.tap(keep_box)
  expect tab.is_checked(keep_box) and tab.bounding_box(keep_box) == unticked

  scroll_to_shelf(tab)
  tab.tap(ask_button())
  expect is_in_sight(tab, heading("Graft Thunderhead at A2"), window_height: 664)
}

test "a tick that shortens a plan at the foot of the page leaves the box where it was" {
  tab = open_phone(third_winter(), 800, height: 600)
  tab.tap("Take a cutting of Ladybird")
  tab.tap(marker(2))
  scroll_to_shelf(tab)
  unticked = tab.bounding_box(keep_box)
  tab.tap(keep_box)
  expect tab.is_checked(keep_box) and tab.bounding_box(keep_box) == unticked
}

// Phones that are upright, sideways and on half a screen, a tablet, and short windows.
const windows: List<(Int, Int)> = [
  (320, 568), (390, 664), (390, 400), (844, 340), (768, 1024), (800, 600), (932, 430),
]

// The notebook's leaf has a scroll bar of its own in a wide window.
fn scroll_somewhere(tab: BrowserTab, edit dice: random.Rng) {
  part = [".masthead h1", ".tally", ".leaf"][dice.below(3)]
  tab.scroll_by(css(part), 0.0, [-2000.0, -150.0, 150.0, 2000.0][dice.below(4)])
  wait(1s)
}

// Each way to open a card from the one that's open now, if any is.
fn openers(tab: BrowserTab, edit dice: random.Rng) -> List<Text> {
  branches = markers_shown(tab)
  buttons: List<Text> = ["Take a cutting of Ladybird", "Prune", "Tie down", "Never mind"]
  [branches[dice.below(branches.size)], marker(1 + dice.below(3)), ask_button()].list()
    + buttons.filter(button => tab.count(button) == 1)
}

test "whatever opens a card, and wherever the page is scrolled, it opens in sight" {
  set_time_limit(120s)

  (width, height) = windows[each(0..windows.size)]
  tab = open_phone(third_winter(), width, height: height)
  tab.set_frame_rate(10)
  var dice = random.new(width + height), checked = 0
  for _ in 0..24 {
    scroll_somewhere(tab, edit dice)
    ways = openers(tab, edit dice)
    way = ways[dice.below(ways.size)]
    tab.tap(way)

    // The trunk refuses a twig, and a second tap on a branch closes its card.
    if way == marker(0) or tab.count(css(".note-card")) == 0 { continue }
    for part in [css(".note-card h3"), "Prune", "Tie down"] {
      if tab.count(part) == 1 { expect is_in_sight(tab, part, window_height: height) }
    }

    checked += 1
    if dice.below(4) == 0 { tab.press_in("Close", "enter") }
  }

  expect checked >= 12
}

test "no tick or bridge scrolls the page, even from its foot" {
  set_time_limit(120s)

  (width, height) = windows[each(0..windows.size)]
  tab = open_phone(third_winter(), width, height: height)
  tab.set_frame_rate(10)
  plan(tab, :graft(2, :ladybird, none))
  for bridge in [none, some("Harlequin (join 72%)"), none, some("None (join 80%)")] {
    scroll_to_shelf(tab)
    tab.focus(if bridge is none { keep_box } else { "Bridge" })
    before = tab.bounding_box(css(".note-card h3"))
    if bridge is some(choice) { tab.type("Bridge", choice) } else { tab.press("space") }
    expect tab.bounding_box(css(".note-card h3")) == before
  }
}

test "a double click on a branch makes no move, whatever the scroll brings under it" {
  set_time_limit(120s)

  (width, height) = windows[each(0..windows.size)]
  tab = open_phone(third_winter(), width, height: height)
  tab.set_frame_rate(10)
  for has_twig in [false, true] {
    for place in [1, 11, 14] {
      if has_twig { tab.press_in("Take a cutting of Ladybird", "enter") }
      tab.double_click(marker(place))
      wait(1s)
      expect saved_game(tab) == third_winter() and tab.count(css("dialog[open]")) == 0
      tab.reload()
    }
  }
}

test "a double click on a branch doesn't press the button that its plan scrolls under it" {
  tab = open_game(third_winter())
  tab.resize(660, 610)
  tab.click("Take a cutting of Ladybird")
  tab.scroll_by(css(".masthead h1"), 0.0, -2000.0)
  wait(1s)
  pointer = middle_of(tab.bounding_box(marker(11)))
  tab.double_click(marker(11))
  expect tab.bounding_box("Do it (1 day)").overlaps(pointer) and tab.is_visible("4 days left")
}

test "a wordy card's buttons fit under the picture, in the shortest window that pins it" {
  tab = open_phone(lean_ladybird(4), 384, height: 480)
  scroll_to_shelf(tab)
  tab.tap(marker(4))
  expect tab.has_text(css(".prospects"), "it will wither")
  expect tab.bounding_box(css(".scene")).y == 0.0
  for part in [heading("Ladybird tip A1"), "Prune", "Tie down"] {
    expect is_in_sight(tab, part, window_height: 480)
  }
}

test "a bridge doesn't scroll a plan whose top has slid behind the picture" {
  tab = open_phone(third_winter(), 320, height: 568)
  plan(tab, :splice(2, :ladybird, none))
  tab.focus("Bridge")
  tab.scroll_by(css(".purpose"), 0.0, each(100.0, 130.0, 190.0))
  wait(1s)
  before = tab.bounding_box(css(".note-card h3"))
  tab.press("down")
  expect tab.value("Bridge") != "none" and tab.bounding_box(css(".note-card h3")) == before
}

import test_tabs { BrowserTab, css, wait }
import ./helpers { third_winter }
import ./page_helpers { ask_button, is_in_sight, keep_box, marker, open_game, open_phone }

with test_tabs

fn heading(text: Str) -> Text { css(".note-card h3", text: text) }

fn scroll_to_shelf(tab: BrowserTab) {
  tab.scroll_by(css(".shelf ul"), 0.0, 2000.0)
  wait(1s)
}

test "a branch's card opens in sight on a scrolled phone, a sideways one and a small window" {
  set_time_limit(120s)

  (width, height) = each((390, 664), (844, 340), (800, 600))
  is_mouse = width == 800
  tab = if is_mouse { open_game(third_winter()) } else { open_phone(third_winter(), width) }
  tab.resize(width, height)
  if width == 390 { tab.scroll_by(css(".cuttings"), 0.0, 200.0) }
  if is_mouse { tab.click(marker(14)) } else { tab.tap(marker(14)) }
  for part in [heading("Plain tip B11"), "Prune", "Tie down"] {
    expect is_in_sight(tab, part, window_height: height)
  }

  tab.click("Close")
  wait(1s)
  tab.double_click(marker(14))
  expect tab.is_visible("4 days left")
}

test "a plan that replaces another opens at its heading, and a tick leaves it there" {
  tab = open_phone(third_winter(), 390, height: 664)
  tab.tap("Take a cutting of Ladybird")
  tab.tap(marker(14))
  scroll_to_shelf(tab)
  tab.tap(marker(2))
  expect is_in_sight(tab, heading("Graft Ladybird at B"), window_height: 664)
  expect is_in_sight(tab, keep_box, window_height: 664)

  unticked = tab.bounding_box(keep_box)
  tab.tap(keep_box)
  expect tab.is_checked(keep_box) and tab.bounding_box(keep_box) == unticked

  scroll_to_shelf(tab)
  tab.tap(ask_button())
  expect is_in_sight(tab, heading("Graft Thunderhead at A2"), window_height: 664)
}

test "a tick that shortens a plan at the foot of the page leaves the box where it was" {
  tab = open_phone(third_winter(), 800, height: 600)
  tab.tap("Take a cutting of Ladybird")
  tab.tap(marker(2))
  scroll_to_shelf(tab)
  unticked = tab.bounding_box(keep_box)
  tab.tap(keep_box)
  expect tab.is_checked(keep_box) and tab.bounding_box(keep_box) == unticked
}

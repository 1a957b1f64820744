import json
import test_tabs { BrowserTab, css, open_blank_tab, wait }
import ./game { Game }
import ./garden { Garden }

pub fn open_game(game: Game, browser: Str = "tab") -> BrowserTab {
  tab = open_blank_tab(browser: browser)
  tab.store(:local, "game", json.encode(game))
  tab.visit("/")
  tab
}

// A touch screen also gets larger type.
pub fn open_phone(game: Game, width: Int) -> BrowserTab {
  tab = open_blank_tab()
  tab.add_touch_screen()
  tab.resize(width, 740)
  tab.store(:local, "game", json.encode(game))
  tab.visit("/")
  tab
}

pub fn first_winter() -> Game { Game(Garden { seed: 1 }) }

pub fn end_winter(tab: BrowserTab) {
  tab.click("Grow until autumn")
  if tab.is_visible("Grow anyway") { tab.click("Grow anyway") }
}

pub fn grow(tab: BrowserTab) {
  end_winter(tab)
  wait(3s)
}

pub fn marker(place: Int) -> Text { css(".marker[data-place='{place}']") }

// Plans a job such as "Prune" for a branch, and does it.
pub fn tend(tab: BrowserTab, place: Int, job: Str) {
  tab.click(marker(place))
  tab.click(job)
  tab.click("Do it (1 day)")
}

pub fn graft(tab: BrowserTab, twig: Str, place: Int) {
  tab.click("Pick up {twig}")
  tab.click(marker(place))
  tab.click("Do it (1 day)")
}

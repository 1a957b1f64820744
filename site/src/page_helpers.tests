import json
import test_tabs { BrowserTab, open_blank_tab, wait }
import ./game { Game }
import ./garden { Garden }

pub fn open_game(game: Game) -> BrowserTab {
  tab = open_blank_tab()
  tab.store(:local, "game", json.encode(game))
  tab.visit("/")
  tab
}

pub fn first_winter() -> Game { Game(Garden { seed: 1 }) }

pub fn grow(tab: BrowserTab) {
  tab.click("Grow until autumn")
  wait(3s)
}

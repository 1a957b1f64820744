import json
import test_tabs { BrowserTab, css, open_tab, wait }
import ./helpers { advised_game, first_winter, play_year, third_winter }
import ./page_helpers { ask_button, do_job, end_winter, open_game, open_saved, purse, tend }

with test_tabs

test "a yes about one tree doesn't throw away the next" {
  tab = open_game(advised_game(2, 2))
  tab.click("New tree")
  other = open_tab("/")
  other.click("New tree")
  other.click("Start again")
  tend(other, 4, "Prune")
  tab.click("Start again")
  expect other.texts(css(".diary li")) == ["Prune A1"]
}

test "a tab that slept through four years doesn't throw them away unasked" {
  tab = open_game(first_winter())
  played = json.encode(advised_game(1, 4))
  tab.store(:local, "game", played, is_heard: false)
  tab.click("New tree")
  expect tab.stored(:local, "game") == played
}

test "a tab that slept through one winter doesn't end the next" {
  var game = first_winter()
  for place in [10, 11, 14, 15] { expect game.work(:prune(place)) }
  tab = open_game(game)
  play_year(edit game, [])
  tab.store(:local, "game", json.encode(game), is_heard: false)
  tab.click("Grow until autumn")
  wait(3s)
  expect tab.texts(css(".notebook h2")) == ["Winter, year 2 of 12"]
}

// Each way in which the page saves a game.
table Move         | last_click: Str       | asks: Bool {
  job              | "Do it (1 day)"       | false
  buy              | "Buy compost"         | false
  ask              | "Ask a neighbor free" | false
  undo             | "Undo"                | false
  grow             | "Grow until autumn"   | false
  grow_when_asked  | "Grow anyway"         | true
  begin_winter     | "On to winter"        | false
  plant            | "New tree"            | false
  plant_when_asked | "Start again"         | true
}

fn Move.game(self) -> Game {
  var game = first_winter()
  match self {
    :job | :ask | :grow_when_asked | :plant => {}
    :undo | :grow => for place in [10, 11, 14, 15] { expect game.work(:prune(place)) }
    :buy => game = third_winter()
    :begin_winter | :plant_when_asked => game.ripen()
  }

  game
}

// Opens a tab that's one click short of the move.
fn Move.prepare(self) -> BrowserTab {
  tab = open_game(@game())
  match self {
    :job => tab.click(ask_button())
    :grow_when_asked => tab.click("Grow until autumn")
    :plant_when_asked => tab.click("New tree")
    :buy | :ask | :undo | :grow | :begin_winter | :plant => {}
  }

  tab
}

type Elsewhere = one_day | one_year | another_tree

fn Elsewhere.done_to(self, take game: Game) -> Game {
  game.begin_winter()
  match self {
    :one_day => if not game.work(:prune(3)) { game.undo() }
    :one_year => {
      was_winter = game.album.is_empty()
      game.ripen()
      if was_winter { game.begin_winter() }
    }
    :another_tree => {
      game = Game(Garden { seed: 7 })
      expect game.work(:prune(3))
    }
  }

  game
}

test "a move is made only on the game that the player saw" {
  set_time_limit(120s)

  move = Move.all[each(0..Move.all.size)]
  played = each(Elsewhere.one_day, :one_year, :another_tree).done_to(move.game())

  // While a question is open, it's no help that the page behind it has kept up.
  is_heard = each(false, true)
  if is_heard and not move.asks { return }

  tab = move.prepare()
  tab.store(:local, "game", json.encode(played), is_heard: is_heard)
  tab.click(move.last_click)
  wait(3s)
  expect tab.stored(:local, "game") == json.encode(played)
  expect tab.texts(css(".notebook")) == open_tab("/").texts(css(".notebook"))
}

test "each move is saved when nothing has happened elsewhere" {
  move = Move.all[each(0..Move.all.size)]
  tab = move.prepare()
  before = tab.stored(:local, "game")
  tab.click(move.last_click)
  expect tab.stored(:local, "game") is some(saved) and saved != before
}

test "a move that's refused is explained, and can then be made" {
  tab = Move.plant.prepare()
  tab.store(:local, "game", json.encode(Move.undo.game()), is_heard: false)
  tab.click("New tree")
  expect tab.is_visible("Another tab has moved this game on, so nothing was done.")
  tab.click("Undo")
  expect tab.is_visible("1 day left")
}

test "a game goes on in a browser that can't save it" {
  tab = open_game(first_winter())
  tab.set_storage_full(true)
  for place in [10, 11] { tend(tab, place, "Prune") }
  expect tab.texts(css(".diary li")) == ["Prune A11", "Prune A12"]
  expect tab.is_visible("Your changes couldn't be saved on this device.")
}

test "a spring that's cut short doesn't last for ever" {
  tab = open_game(first_winter())
  end_winter(tab)
  tab.set_reduced_motion(true)
  tab.click("New tree")
  tab.click("Start again")
  end_winter(tab)
  wait(10s)
  expect tab.texts(css(".notebook h2")) == ["Autumn, year 1"]
}

const new_tree = "The saved tree couldn't be read, so here's a new one."

const same_tree =
  "Another tab saved a game that this page can't read, so here's your tree as it was."

test "a saved game that breaks the rules isn't played" {
  text = json.encode(advised_game(2, 2))
  tab = open_saved(text.replace(`"wood":"plain"`, `"wood":"moonglass"`))
  expect tab.is_visible(new_tree)
  expect tab.texts(css(".notebook h2")) == ["Winter, year 1 of 12"]
}

test "a saved game whose first autumn has 65535 sap isn't played" {
  text = json.encode(advised_game(1, 1))
  expect text.contains(`"from_roots":80`)
  tab = open_saved(text.replace(`"from_roots":80`, `"from_roots":65535`))
  expect tab.is_visible(new_tree)
  expect tab.texts(css(".notebook h2")) == ["Winter, year 1 of 12"]
}

test "a saved game that can't be read is set aside by a new tree, and not erased" {
  tab = open_tab("/")
  tab.store(:local, "game", "a later version's game")
  expect tab.texts(css(".alert")) == [same_tree]
  tab.click("New tree")
  expect tab.stored(:local, "game.unread") == "a later version's game"
  expect tab.count(css(".alert")) == 0
}

test "another tab's unreadable game leaves this tree as it was, and the page says so" {
  tab = open_game(third_winter())
  tab.store(:local, "game", "a later version's game")
  expect tab.texts(css(".alert")) == [same_tree]
  expect tab.texts(css(".notebook h2")) == ["Winter, year 3 of 12"] and tab.is_visible("2 favors")

  afresh = open_tab("/")
  afresh.hide()
  afresh.show()
  expect afresh.texts(css(".alert")) == [new_tree]
  expect afresh.texts(css(".notebook h2")) == ["Winter, year 1 of 12"]

  tab.click("Buy compost")
  expect tab.count(css(".alert")) == 0 and purse(tab) == "4 days left, 1 favor, 124 sap"
  expect tab.stored(:local, "game.unread") == "a later version's game"
}

type Happening = unreadable_save | readable_save | own_move | reopening

test "whatever came before, only a page that opened on an unreadable game calls its tree new" {
  set_time_limit(120s)

  tab = open_game(third_winter())
  all = Happening.all
  history = [Happening.unreadable_save, all[each(0..4)], all[each(0..4)], all[each(0..4)]]
  var told: List<Text> = []
  for turn, happening in history {
    notebook = tab.texts(css(".notebook"))
    match happening {
      :unreadable_save => {
        tab.store(:local, "game", "a later version's game {turn}")
        expect tab.texts(css(".notebook")) == notebook
        told = [same_tree]
      }
      :readable_save => {
        tab.store(:local, "game", json.encode(third_winter()))
        told = []
      }
      :own_move => {
        do_job(tab, :prune(1 + turn % 3))
        told = []
      }
      :reopening => {
        tab.reload()
        if not told.is_empty() {
          expect tab.texts(css(".notebook h2")) == ["Winter, year 1 of 12"]
          told = [new_tree]
        }
      }
    }

    expect tab.texts(css(".alert")) == told
  }
}

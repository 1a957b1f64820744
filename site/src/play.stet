// The game in progress, which is kept in the browser, and the turning of its seasons.
import storage
import widgets/toasts
import ./favors { Help }
import ./game { Game }
import ./garden { Garden }
import ./jobs { Job }
import ./looks { Season }
import ./requests

const season_length = 1.1s

fn fresh_game() -> Game { Game(Garden { seed: u32(Random.below(1_000_000)) }) }

var first_game = fresh_game()

// The spring or the summer that's on show. The harvest has been saved by then.
var passing: Season? = none

// Only `ripen` moves the seasons on, so one that outlasted it would stay for ever.
tested claim @passing is none or ripen.running

live saved = storage.slot("game", @first_game)

// Where the tree on show came from. If the saved game can't be read, a page that opens on it starts
// a new tree, and one that was open already keeps the tree that it had.
pub type Source = saved_game | new_tree | kept_tree

var if_unreadable: Source = if @saved.is_unreadable { :new_tree } else { :kept_tree }
live other_tabs = storage.watch("game", on.outside_change: @if_unreadable = :kept_tree)

pub live source: Source = if @saved.is_unreadable { @if_unreadable } else { :saved_game }
pub live current = @saved.value
pub live season: Season = if @current.is_winter { :winter } else { @passing else :autumn }

// This year's summer, which in winter is still a forecast.
pub live summer = if not @current.is_winter and @current.album.last() is some(autumn) {
  autumn.summer()
} else {
  @current.forecast(@current.tree())
}

pub live asked = @current.requests()

// The pages of the album that the gardener has seen, which leaves out a harvest that's still
// growing.
pub live album =
  @current.album[..@current.album.size - if @season is :spring | :summer { 1 } else { 0 }].list()

pub live rounds = requests.rounds(@current.garden, @album)
pub live tasted = game.tasted_in(@album)

type Overtaken {}

// Makes a move on the game that the gardener saw, or else returns false. Another tab may have saved
// a different one while a question was open, or while this tab was frozen and heard nothing.
pub fn save_move(seen: Game, move: pure fn(edit Game)) -> Bool {
  @saved.change(it => {
    if it != seen { fail Overtaken {} }
    move(edit it)
  }) catch _ {
    @saved.read_again()
    toasts.show("Another tab has moved this game on, so nothing was done.", kind: :warning)
    return false
  }

  true
}

pub fn work(job: Job) {
  _ = save_move(@current, it => { _ = it.work(job) })
}

pub fn buy(help: Help) {
  _ = save_move(@current, it => { _ = it.buy(help) })
}

// Returns false if the suggestion wasn't paid for, and so mustn't be shown.
pub fn pay_for_advice() -> Bool {
  @current.obstacle_to_advice() is none and save_move(@current, it => { _ = it.pay_for_advice() })
}

pub fn undo() { _ = save_move(@current, it => it.undo()) }

pub action ripen(seen: Game) {
  restart if running

  @passing = none
  if not save_move(seen, it => it.ripen()) { return }
  if Window.matches_media("(prefers-reduced-motion: reduce)") { return }
  for next in [Season.spring, :summer] {
    @passing = next
    await sleep(season_length)
  }

  @passing = none
}

pub fn start_again(seen: Game) {
  fresh = fresh_game()
  _ = save_move(seen, it => { it = copy fresh })
}

pub fn begin_winter() { _ = save_move(@current, it => it.begin_winter()) }

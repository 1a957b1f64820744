// Helpers that open a page or work one. Sample trees and games are in helpers.tests.
import json
import test_tabs { BoundingBox, BrowserTab, css, open_blank_tab, wait }
import ./frame
import ./game { Game }
import ./jobs { Job }

// Opens the page on any saved text, which needn't be a game.
pub fn open_saved(text: Str, browser: Str = "tab") -> BrowserTab {
  tab = open_blank_tab(browser: browser)
  tab.store(:local, "game", text)
  tab.visit("/")
  tab
}

pub fn open_game(game: Game, browser: Str = "tab") -> BrowserTab {
  open_saved(json.encode(game), browser: browser)
}

pub fn saved_game(tab: BrowserTab) -> Game {
  json.try_decode<Game>(tab.stored(:local, "game") else "") else panic("a game is saved")
}

// A touch screen also gets larger type.
pub fn open_phone(game: Game, width: Int, height: Int = 740) -> BrowserTab {
  tab = open_blank_tab()
  tab.add_touch_screen()
  tab.resize(width, height)
  tab.store(:local, "game", json.encode(game))
  tab.visit("/")
  tab
}

// Whether it's in the window, and not under the picture, which stays at the top of a phone.
pub fn is_in_sight(tab: BrowserTab, target: Str, window_height: Int = 740) -> Bool {
  box = tab.bounding_box(target)
  box.y > -1.0
    and box.y + box.height < F64(window_height + 1)
    and not box.overlaps(tab.bounding_box(css(".scene")))
}

pub fn middle_of(box: BoundingBox) -> BoundingBox {
  BoundingBox { x: box.x + box.width / 2.0, y: box.y + box.height / 2.0, width: 1.0, height: 1.0 }
}

pub fn end_winter(tab: BrowserTab) {
  tab.click("Grow until autumn")
  if tab.is_visible("Grow anyway") { tab.click("Grow anyway") }
}

pub fn grow(tab: BrowserTab) {
  end_winter(tab)
  wait(3s)
}

pub fn marker(place: Int) -> Text { css(".marker[data-place='{place}']") }

pub fn markers_shown(tab: BrowserTab) -> List<Text> {
  frame.places.map(place => marker(place)).filter(branch => tab.count(branch) == 1)
}

// Plans a job such as "Prune" for a branch, and does it.
pub fn tend(tab: BrowserTab, place: Int, job: Str) {
  tab.click(marker(place))
  tab.click(job)
  tab.click("Do it (1 day)")
}

pub fn graft(tab: BrowserTab, twig: Str, place: Int) {
  tab.click("Pick up {twig}")
  tab.click(marker(place))
  tab.click("Do it (1 day)")
}

pub const keep_box = "Keep what grows on it"

// Opens the plan for a job. A graft gets the best join.
pub fn plan(tab: BrowserTab, job: Job) {
  branch = marker(job.place())
  steps: List<Text> = match job {
    :graft(_, twig, _) | :splice(_, twig, _) => [css("button[aria-label$=' {twig.label}']"), branch]
    :prune(_) => [branch, "Prune"]
    :tie(_) => [branch, "Tie down"]
    :untie(_) => [branch, "Untie"]
  }

  for step in steps { tab.press_in(step, "enter") }
  if job is :splice(_, _, _) { tab.press_in(keep_box, "space") }
}

const style_sheet: [u8] = embed "../style.css"

// A test can't see a ring. So this finds the outline that the page's own style sheet last sets for
// the focused element, which is none where the look's ring is left alone.
pub fn outline_of_focus(tab: BrowserTab) -> Text? {
  sheet = style_sheet.utf8_lossy()
  var outline: Text? = none
  for rule in sheet.split('}') {
    (head, some(body)) = rule.cut('{') else continue
    (_, some(rest)) = body.cut_text("outline: ") else continue
    selector = (head.cut_text("*/").1 else head).trim()
    if tab.count(css(":is({selector}):focus")) > 0 { outline = rest.cut(';').0.trim() }
  }

  outline
}

pub fn do_job(tab: BrowserTab, job: Job) {
  plan(tab, job)
  tab.press_in("Do it (1 day)", "enter")
}

// As in "Ladybird for the Okafor twins 0 of 1 will fall short".
pub fn requests_shown(tab: BrowserTab) -> List<Text> { tab.texts(css(".requests li")) }

// As in "4 days left, 2 favors, 112 sap". The sap is the heading's, and has to be the trunk's too.
pub fn purse(tab: BrowserTab) -> Text {
  sap = tab.texts(marker(0))[0]
  expect tab.has_text(css(".weather"), "with {sap} sap.")
  "{tab.texts(css(".days small, .favors")).join(", ")}, {sap} sap"
}

// The button's words end with its price.
pub fn ask_button() -> Text { css("#ask") }

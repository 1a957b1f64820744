import test_tabs { BrowserTab, css, open_tab }
import ./frame
import ./helpers { first_winter, third_winter, well_fed_winter }
import ./jobs { Job }
import ./page_helpers {
  do_job, grow, keep_box, marker, open_game, open_phone, plan, purse, saved_game, tend,
}

with test_tabs

// The sap that the tree shows at each of these branches.
fn sap_at(tab: BrowserTab, names: [Str]) -> List<Text> {
  names.map(name => {
    place =
      frame.places.first_where(it => frame.name(it) == name) else panic("it's a branch's name")
    tab.texts(marker(place)).join("")
  })
}

fn purpose(tab: BrowserTab) -> Text { tab.texts(css(".purpose")).join("") }

fn on_shelf(tab: BrowserTab, variety: Variety) -> List<Text> {
  tab.texts(css(".shelf [data-variety={variety.name}] .fed"))
}

test "a glass goes onto plain wood by way of a russet, which is drawn between them" {
  tab = open_game(well_fed_winter())
  tab.click("Pick up Moonglass")
  tab.click(marker(18))
  expect tab.texts(css(".pieces li"))
    == ["Plain Codlin", "fair", "Satchel Russet", "fair", "Moonglass Glass"]
  expect tab.texts(css(".bridge option")) == ["Satchel (join 64%)"]
  tab.click("Do it (1 day)")
  expect tab.count(css(".wood [data-place='18'] [data-wood]")) == 3
  for wood in [Variety.plain, :satchel, :moonglass] {
    piece = css(".wood [data-place='18'] [data-wood={wood.name}]")
    expect tab.attribute(piece, "fill") == "{look_of(wood).bark}"
  }
}

test "a bridge can be chosen where none is needed" {
  tab = open_game(first_winter())
  tab.click("Pick up Ladybird")
  tab.click(marker(5))
  expect tab.texts(css(".bridge option")) == ["None (join 80%)", "Lamplighter (join 72%)"]
  tab.type("Bridge", "Lamplighter (join 72%)")
  expect tab.texts(css(".effects li")) == ["Ladybird won't bear yet 6/7"]
}

test "the plan, the tree and the shelf follow the box at once, both ways" {
  tab = open_game(third_winter())
  expect sap_at(tab, ["trunk", "B"]) == ["112", "52"]
  tab.click("Take a cutting of Ladybird")
  tab.click(marker(2))
  for _ in 0..2 {
    expect not tab.is_checked(keep_box) and not tab.is_disabled(keep_box)
    expect purpose(tab) == "Plain fork B comes off, with the 10 branches on it."
    expect tab.has_text(css(".effects"), "Satchel loses its last tip")
    expect sap_at(tab, ["B"]) == ["13/7"] and tab.count(css("path.ghost")) == 10
    expect on_shelf(tab, :satchel) == []

    tab.click(keep_box)
    expect tab.is_checked(keep_box)
    expect purpose(tab) == "Plain fork B is replaced, and its 10 branches stay."
    expect not tab.has_text(css(".note-card"), "loses its last tip")
    expect sap_at(tab, ["A", "B", "C", "B211", "B212"]) == ["37", "40", "34", "6/5", "5/5"]
    expect tab.texts(css(".swayed li")) == ["Fills the request for Lamplighter 2 of 2"]
    expect tab.count(css(".wood [data-place='2'] [data-wood=ladybird]")) == 1
    expect tab.count(css("path.ghost")) == 0 and on_shelf(tab, :satchel) == ["6/5"]
    tab.click(keep_box)
  }

  expect saved_game(tab) == third_winter()
}

test "the box stays under the finger that ticks it" {
  set_time_limit(120s)

  tab = open_phone(third_winter(), each(320, 390, 1280))
  plan(tab, :graft(2, :lamplighter, none))
  tab.tap(keep_box)
  ticked = tab.bounding_box(keep_box)
  expect tab.is_checked(keep_box)
  tab.tap(keep_box)
  expect not tab.is_checked(keep_box) and tab.bounding_box(keep_box) == ticked
}

test "another bridge leaves the tick, and every new plan starts without it" {
  tab = open_game(third_winter())
  plan(tab, :splice(2, :ladybird, none))
  tab.type("Bridge", "Harlequin (join 72%)")
  expect tab.is_checked(keep_box) and sap_at(tab, ["A", "B", "C"]) == ["38", "38", "35"]

  (steps, heading): (List<Text>, Str) = each(
    (["Never mind", marker(2)].list(), "Graft Ladybird at B"),
    ([marker(2), marker(2)], "Graft Ladybird at B"),
    ([marker(3)], "Graft Ladybird at C"),
  )
  for step in steps { tab.press_in(step, "enter") }
  expect tab.texts(css(".note-card h3")) == [heading] and not tab.is_checked(keep_box)
}

test "a graft that keeps its branches is listed, saved, undone and harvested" {
  tab = open_game(third_winter())
  do_job(tab, :splice(2, :ladybird, none))
  tab.reload()
  expect purse(tab) == "3 days left, 2 favors, 112 sap"
  expect tab.texts(css(".diary li")) == ["Graft Ladybird at B, keeping its branches"]
  tab.click("Undo")
  expect tab.is_visible("4 days left")
  expect tab.attribute(marker(2), "aria-label") == "Plain fork B: 52 sap"

  do_job(tab, :splice(2, :ladybird, none))
  grow(tab)
  tab.reload()
  expect tab.texts(css(".crate li"))
    == ["Lamplighter × 2", "Ladybird × 1", "Satchel × 2", "Plain × 14"]
  tab.click("On to winter")
  expect tab.is_visible("3 favors")
}

test "a twig that's set in a fork bears nothing until it has a shoot of its own" {
  tab = open_game(third_winter())
  tab.click("Pick up Thunderhead")
  tab.click(marker(4))
  tab.click(keep_box)
  expect purpose(tab) == "Plain fork A1 is replaced, and its one branch stays."
  tab.click("Do it (1 day)")
  expect not tab.is_visible("Pick up Thunderhead") and tab.is_visible("Pick up Harlequin")
  expect sap_at(tab, ["A1", "A12"]) == ["10", "10/7"]

  grow(tab)
  expect not tab.has_text(css(".crate"), "Thunderhead") and tab.has_text(css(".crate"), "Ladybird")
  tab.click("On to winter")
  expect tab.attribute(marker(10), "aria-label") == "Thunderhead tip A11: 7 sap, 1 apple"
  expect sap_at(tab, ["A12"]) == ["4/7"]
}

test "kept branches still have their bridges and ties, and a tip's plan has no box" {
  tab = open_game(third_winter())
  tend(tab, 33, "Tie down")
  plan(tab, :graft(14, :moonglass, :satchel))
  expect tab.value("Bridge") == "satchel" and tab.count(css("[type=checkbox]")) == 0
  tab.click("Do it (1 day)")
  expect sap_at(tab, ["B11"]) == ["2/10"]

  do_job(tab, :splice(6, :satchel, none))
  expect sap_at(tab, ["B1", "B11", "B122"]) == ["22", "4/10", "5/4"]
  expect tab.count(css(".wood [data-place='14'] [data-wood]")) == 3
  expect tab.count(css(".wood [data-place='33'] .stone")) == 1
  expect saved_game(tab).tree().branches[14]?.bridge == :satchel
}

test "a bud's plan has no box" {
  tab = open_game(third_winter())
  plan(tab, :graft(10, :thunderhead, none))
  expect purpose(tab).contains("bare bud") and tab.count(css("[type=checkbox]")) == 0
}

fn reason(tab: BrowserTab) -> List<Text> { tab.texts(css("#about-keeping")) }

test "where nothing would change the box says so, and the graft can be made without it" {
  tab = open_game(third_winter())
  plan(tab, :graft(16, :satchel, none))
  expect tab.is_disabled(keep_box) and not tab.is_checked(keep_box)
  expect reason(tab) == ["It's that wood already, so nothing would change."]
  expect tab.attribute(keep_box, "aria-describedby") == "about-keeping"
  tab.click("Do it (1 day)")
  expect tab.texts(css(".diary li")) == ["Graft Satchel at B21"]
  expect tab.count(marker(34)) == 0 and saved_game(tab).tree().is_tip(16)
}

test "the box names each piece above that wouldn't knit, and so does the tree" {
  var game = third_winter()
  expect game.work(:graft(14, :moonglass, :satchel))
  (job, why, signs): (Job, Str, Str) = each(
    (
      Job.graft(4, :satchel, none),
      "The Ladybird wood at A12 wouldn't knit with Satchel.",
      "A1 A12",
    ),
    (
      Job.graft(6, :ladybird, none),
      "The Satchel bridge at B11 wouldn't knit with Ladybird.",
      "B1 B11",
    ),
    (
      Job.graft(16, :harlequin, none),
      "The Satchel wood at B211 and the Satchel wood at B212 wouldn't knit with Harlequin.",
      "B21 B211 B212",
    ),
  )
  tab = open_game(game)
  plan(tab, job)
  expect tab.is_disabled(keep_box) and reason(tab) == [why]
  expect tab.texts(css(".sign")).join(" ") == signs and not tab.is_disabled("Do it (1 day)")
}

test "the tick goes when another bridge would leave nothing to change, and doesn't come back" {
  tab = open_game(third_winter())
  plan(tab, :graft(16, :satchel, none))
  tab.type("Bridge", "Thunderhead (join 72%)")
  tab.click(keep_box)
  expect purpose(tab) == "Satchel fork B21 is replaced, and its 2 branches stay."
  tab.type("Bridge", "None (join 80%)")
  expect tab.is_disabled(keep_box) and not tab.is_checked(keep_box)
  expect purpose(tab) == "Satchel fork B21 comes off, with the 2 branches on it."
  tab.type("Bridge", "Thunderhead (join 72%)")
  expect not tab.is_disabled(keep_box) and not tab.is_checked(keep_box) and reason(tab) == []
}

test "a ticked plan closes when another tab grafts something on it that wouldn't knit" {
  tab = open_game(third_winter())
  plan(tab, :splice(2, :ladybird, none))
  do_job(open_tab("/"), :graft(6, :satchel, none))
  expect tab.count(css(".note-card")) == 0 and tab.is_visible("3 days left")
}

test "a ticked plan follows another tab's move, and closes if that leaves nothing to keep" {
  tab = open_game(third_winter())
  plan(tab, :splice(16, :thunderhead, none))
  other = open_tab("/")
  tend(other, 34, "Prune")
  expect tab.is_checked(keep_box) and purpose(tab).contains("one branch stays")
  tend(other, 35, "Prune")
  expect tab.count(css(".note-card")) == 0
}

// README.md gives this as a known limit.
test "a plan keeps its bridge when another tab turns the wood under it into that variety" {
  tab = open_game(third_winter())
  plan(tab, :graft(14, :ladybird, none))
  tab.type("Bridge", "Harlequin (join 72%)")
  do_job(open_tab("/"), :splice(6, :harlequin, none))
  expect tab.value("Bridge") == ""

  var unbridged = saved_game(tab)
  expect unbridged.work(:graft(14, :ladybird, none))
  tab.click("Do it (1 day)")
  bridged = saved_game(tab)
  expect bridged.tree().branches[14]?.bridge == :harlequin
  expect bridged.forecast(bridged.tree()).flow == unbridged.forecast(unbridged.tree()).flow
}

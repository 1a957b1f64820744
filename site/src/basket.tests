import test_tabs { css }
import ./helpers { first_winter, well_fed_winter }
import ./jobs
import ./page_helpers { marker, open_game }

with test_tabs

test "a twig gets the sap that its marker offered" {
  tab = open_game(first_winter())
  expect tab.texts(css(".basket .name")) == ["Lamplighter", "Satchel", "Ladybird"]
  tab.click("Pick up Ladybird")

  // It would pull 3 × 9 × 80 against 8 × 5 × 100, at a fork with 21 units.
  expect tab.count(css(".offer")) == 10 and tab.texts(marker(5)) == ["7/7"]
  tab.click(marker(5))
  expect tab.texts(css(".effects li")) == ["Ladybird will bear 7/7"]
  tab.click("Do it (1 day)")
  expect tab.attribute(marker(5), "aria-label") == "Ladybird tip A2: 7 sap, 1 apple"
  expect tab.texts(css(".name-tag")) == ["Ladybird"]
  expect tab.texts(css(".basket .name")) == ["Lamplighter", "Satchel"]

  tab.click("Undo")
  expect tab.count(css(".name-tag")) == 0 and tab.count(css(".basket .name")) == 3
}

test "a cutting can be set on the bud that a pruning leaves" {
  var game = well_fed_winter()
  expect game.work(:prune(19))
  tab = open_game(game)
  expect tab.count(marker(19)) == 0
  tab.click("Take a cutting of Ladybird")
  tab.click(marker(19))
  expect tab.is_visible("The twig goes on a bare bud, so nothing comes off.")
  tab.click("Do it (1 day)")
  expect tab.texts(css(".diary li")) == ["Prune C12", "Graft Ladybird at C12"]
}

test "a twig's card gives its numbers, the woods that it knits with, and any need of a bridge" {
  needs_bridge =
    "It won't take on plain wood, so a short bridge of a third variety goes in between."
  tab = open_game(well_fed_winter())
  tab.click("Pick up Moonglass")
  expect tab.texts(css(".note-card .traits")) == ["Delicate · vigor 2 · 10 sap for an apple"]
  expect tab.is_visible("Knits with Pearmain, Glass and Russet wood.")
    and tab.is_visible(needs_bridge)
  tab.click("Close")
  tab.click("Pick up Thunderhead")
  expect tab.texts(css(".note-card .traits")) == ["Vigorous · vigor 9 · 5 sap for an apple"]
  expect tab.is_visible("Knits with Codlin, Pippin and Russet wood.")
    and not tab.is_visible(needs_bridge)
}

test "with only the trunk left, there's nowhere to graft a twig" {
  var game = first_winter()
  for place in [1, 2, 3] { expect game.work(:prune(place)) }
  tab = open_game(game)
  tab.click("Pick up Satchel")
  expect tab.texts(css(".note-card p")) == ["There's nowhere to graft it."]
  tab.click(marker(0))
  expect tab.is_visible("The trunk stays as it is.")
}

test "a twig's card speaks of dashed markers just when there are some" {
  // The tree is cut back to one limb, which is then kept, cut off or grafted over.
  var game = well_fed_winter()
  expect game.work(:prune(2)) and game.work(:prune(3))
  expect game.work(
    each(
      jobs.Job.tie(5),
      :prune(5),
      :prune(1),
      :graft(1, :ladybird, none),
      :graft(1, :satchel, none),
    )
  )

  tab = open_game(game)
  tab.click(each("Take a cutting of Satchel", "Pick up Moonglass"))
  is_any_offered = tab.count(css(".offer")) > 0
  expect tab.has_text(css(".note-card"), "dashed") == is_any_offered
  expect tab.has_text(css(".note-card"), "nowhere to graft it") == not is_any_offered
  expect tab.has_text(css(".note-card"), "You can still choose")
    == (not is_any_offered and game.tree().has(1))
}

test "a twig's card speaks of keeping a fork's branches just when there's a fork" {
  // Every tip is the last of its variety, and A is either a fork or a tip.
  is_forked = each(true, false)
  var game = well_fed_winter()
  expect game.work(:graft(2, :satchel, none)) and game.work(:graft(3, :lamplighter, none))
  expect game.work(:graft(if is_forked { 4 } else { 1 }, :thunderhead, none))
  tab = open_game(game)
  tab.click("Pick up Moonglass")
  expect tab.has_text(css(".note-card"), "you can keep what grows on it") == is_forked
  expect tab.has_text(css(".note-card"), "nowhere to graft it as a tip without") == is_forked
  expect tab.has_text(css(".note-card"), "nowhere to graft it without") == not is_forked
}

test "it does so beside the dashed markers too" {
  tab = open_game(first_winter())
  tab.click("Pick up Ladybird")
  expect tab.has_text(css(".note-card"), "dashed")
  expect tab.has_text(css(".note-card"), "At a fork you can keep what grows on it")
}

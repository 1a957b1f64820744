import test_tabs { css }
import ./helpers { first_winter, play_year, well_fed_winter, winter_after_advice }
import ./looks
import ./jobs
import ./page_helpers { graft, is_in_sight, marker, open_game, open_phone }

with test_tabs

test "a twig gets the sap that its marker offered" {
  tab = open_game(first_winter())
  expect tab.texts(css(".basket .name")) == ["Lamplighter", "Satchel", "Ladybird"]
  tab.click("Pick up Ladybird")

  // It would pull 3 × 9 × 80 against 8 × 5 × 100, at a fork with 21 units.
  expect tab.count(css(".offer")) == 10 and tab.texts(marker(5)) == ["7/7"]
  tab.click(marker(5))
  expect tab.texts(css(".effects li")) == ["Ladybird will bear 7/7"]
  tab.click("Do it (1 day)")
  expect tab.attribute(marker(5), "aria-label") == "Ladybird tip A2: 7 sap, 1 apple"
  expect tab.texts(css(".name-tag")) == ["Ladybird"]
  expect tab.texts(css(".basket .name")) == ["Lamplighter", "Satchel"]

  tab.click("Undo")
  expect tab.count(css(".name-tag")) == 0 and tab.count(css(".basket .name")) == 3
}

test "a plan warns of a variety that it would cut off" {
  tab = open_game(first_winter())
  graft(tab, "Ladybird", 5)
  tab.click("Pick up Satchel")
  tab.click(marker(1))
  expect tab.is_visible("Plain fork A comes off, with the 4 branches on it.")
  expect tab.texts(css(".effects li")) == ["Ladybird loses its last tip", "Satchel will bear 13/5"]
}

test "a plan warns that a vigorous twig would rob a delicate one" {
  var game = first_winter()
  expect game.work(:graft(5, :ladybird, none)) and game.work(:graft(4, :lamplighter, none))
  tab = open_game(game)

  // The limb has 18 units. Ladybird pulls 3 × 9 against Lamplighter's 5 × 5, or Satchel's 7 × 5.
  tab.click("Pick up Satchel")
  tab.click(marker(4))
  expect tab.texts(css(".effects li"))
    == ["Lamplighter loses its last tip", "Satchel will bear 10/5"]
  expect tab.is_visible("Sap at the best-fed tips: Ladybird\u{a0}−2.")
}

test "a glass goes onto plain wood by way of a russet, which is drawn between them" {
  tab = open_game(well_fed_winter())
  tab.click("Pick up Moonglass")
  tab.click(marker(18))
  expect tab.texts(css(".pieces li"))
    == ["Plain Codlin", "fair", "Satchel Russet", "fair", "Moonglass Glass"]
  expect tab.texts(css(".bridge option")) == ["Satchel (join 64%)"]
  tab.click("Do it (1 day)")
  expect tab.count(css(".wood [data-place='18'] [data-wood]")) == 3
  for wood in [Variety.plain, :satchel, :moonglass] {
    piece = css(".wood [data-place='18'] [data-wood={wood.name}]")
    expect tab.attribute(piece, "fill") == "{looks.look_of(wood).bark}"
  }
}

test "a bridge can be chosen where none is needed" {
  tab = open_game(first_winter())
  tab.click("Pick up Ladybird")
  tab.click(marker(5))
  expect tab.texts(css(".bridge option")) == ["None (join 80%)", "Lamplighter (join 72%)"]
  tab.type("Bridge", "Lamplighter (join 72%)")
  expect tab.texts(css(".effects li")) == ["Ladybird won't bear yet 6/7"]
}

test "a twig on the trunk is refused with the reason, and stays in the hand" {
  tab = open_game(well_fed_winter())
  tab.click("Pick up Moonglass")
  tab.click(marker(0))
  expect tab.is_visible("The trunk stays as it is. Choose a branch.")
  expect tab.is_visible("Where does Moonglass go?") and tab.is_visible("4 days left")
}

test "a cutting can be set on the bud that a pruning leaves" {
  var game = well_fed_winter()
  expect game.work(:prune(19))
  tab = open_game(game)
  expect tab.count(marker(19)) == 0
  tab.click("Take a cutting of Ladybird")
  tab.click(marker(19))
  expect tab.is_visible("The twig goes on a bare bud, so nothing comes off.")
  tab.click("Do it (1 day)")
  expect tab.texts(css(".diary li")) == ["Prune C12", "Graft Ladybird at C12"]
}

test "a twig that needs a bridge which the gardener lacks is refused, and the bridge is named" {
  var game = first_winter()
  play_year(edit game, [:graft(2, :lamplighter, none), :graft(5, :satchel, none)])
  tab = open_game(game)
  tab.click("Pick up Moonglass")
  expect tab.texts(marker(6)) == ["×"]
  tab.click(marker(6))
  expect tab.is_visible(
    "Moonglass won't take on Lamplighter without a Pearmain bridge, and you have none."
  )
  expect not tab.is_visible("Do it (1 day)")
}

test "a second, hungrier tip of a variety is no news" {
  tab = open_game(well_fed_winter())
  tab.click("Take a cutting of Lamplighter")
  tab.click(marker(19))
  expect tab.is_visible("None of the twelve would gain or lose sap at its best-fed tip.")
}

test "a twig's card gives its numbers, the woods that it knits with, and any need of a bridge" {
  needs_bridge =
    "It won't take on plain wood, so a short bridge of a third variety goes in between."
  tab = open_game(well_fed_winter())
  tab.click("Pick up Moonglass")
  expect tab.texts(css(".note-card .traits")) == ["Delicate · vigor 2 · 10 sap for an apple"]
  expect tab.is_visible("Knits with Pearmain, Glass and Russet wood.")
    and tab.is_visible(needs_bridge)
  tab.click("Close")
  tab.click("Pick up Thunderhead")
  expect tab.texts(css(".note-card .traits")) == ["Vigorous · vigor 9 · 5 sap for an apple"]
  expect tab.is_visible("Knits with Codlin, Pippin and Russet wood.")
    and not tab.is_visible(needs_bridge)
}

test "a plan gives the gravest news first, and a gain with its sign" {
  var game = first_winter()
  expect game.work(:graft(5, :satchel, none)) and game.work(:graft(4, :ladybird, none))
  tab = open_game(game)

  // The limb has 18 units, of which Satchel gets 14. Alone, it would have all of the limb's 16.
  tab.click(marker(4))
  tab.click("Prune")
  expect tab.is_visible("Sap at the best-fed tips: Satchel\u{a0}+2.")
  tab.click("Never mind")
  tab.click("Pick up Lamplighter")
  tab.click(marker(4))
  expect tab.texts(css(".effects li b")) == ["Ladybird", "Lamplighter"]
}

test "Enter on a branch only plans the graft" {
  tab = open_game(first_winter())
  tab.click("Pick up Ladybird")
  tab.press_in(marker(1), "enter")
  expect tab.texts(css(".days small")) == ["4 days left"]
  expect tab.is_visible("Plain fork A comes off, with the 4 branches on it.")
}

test "so does Space, however long it's held" {
  tab = open_game(first_winter())
  tab.click("Pick up Ladybird")
  tab.focus(marker(1))
  tab.key_down("space")
  tab.key_repeat("space")
  tab.key_up("space")
  expect tab.texts(css(".days small")) == ["4 days left"]
  expect tab.is_visible("Plain fork A comes off, with the 4 branches on it.")
}

test "a phone opens a plan at its gravest news" {
  tab = open_phone(winter_after_advice(0, 5), 320)
  tab.tap("Take a cutting of Thunderhead")
  tab.tap(marker(1))
  expect is_in_sight(tab, css(".effects li", text: "Bellringer loses its last tip"))
}

test "with only the trunk left, there's nowhere to graft a twig" {
  var game = first_winter()
  for place in [1, 2, 3] { expect game.work(:prune(place)) }
  tab = open_game(game)
  tab.click("Pick up Satchel")
  expect tab.texts(css(".note-card p")) == ["There's nowhere to graft it."]
  tab.click(marker(0))
  expect tab.is_visible("The trunk stays as it is.")
}

test "a twig's card speaks of dashed markers just when there are some" {
  // The tree is cut back to one limb, which is then kept, cut off or grafted over.
  var game = well_fed_winter()
  expect game.work(:prune(2)) and game.work(:prune(3))
  expect game.work(
    each(
      jobs.Job.tie(5),
      :prune(5),
      :prune(1),
      :graft(1, :ladybird, none),
      :graft(1, :satchel, none),
    )
  )

  tab = open_game(game)
  tab.click(each("Take a cutting of Satchel", "Pick up Moonglass"))
  is_any_offered = tab.count(css(".offer")) > 0
  expect tab.has_text(css(".note-card"), "dashed") == is_any_offered
  expect tab.has_text(css(".note-card"), "nowhere to graft it") == not is_any_offered
  expect tab.has_text(css(".note-card"), "You can still choose")
    == (not is_any_offered and game.tree().has(1))
}

test "a twig's card speaks of keeping a fork's branches just when there's a fork" {
  // Every tip is the last of its variety, and A is either a fork or a tip.
  is_forked = each(true, false)
  var game = well_fed_winter()
  expect game.work(:graft(2, :satchel, none)) and game.work(:graft(3, :lamplighter, none))
  expect game.work(:graft(if is_forked { 4 } else { 1 }, :thunderhead, none))
  tab = open_game(game)
  tab.click("Pick up Moonglass")
  expect tab.has_text(css(".note-card"), "you can keep what grows on it") == is_forked
  expect tab.has_text(css(".note-card"), "nowhere to graft it as a tip without") == is_forked
  expect tab.has_text(css(".note-card"), "nowhere to graft it without") == not is_forked
}

test "it does so beside the dashed markers too" {
  tab = open_game(first_winter())
  tab.click("Pick up Ladybird")
  expect tab.has_text(css(".note-card"), "dashed")
  expect tab.has_text(css(".note-card"), "At a fork you can keep what grows on it")
}

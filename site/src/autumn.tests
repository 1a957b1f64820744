import test_tabs { css, wait }
import ./advice
import ./helpers { advised_game, first_winter, winter_after_advice }
import ./page_helpers {
  end_winter, graft, grow, is_in_sight, marker, open_game, open_phone, outline_of_focus,
}

with test_tabs

// The tips get 12, 6, 2, 5, 8, 9, 10, 7, 8 and 5 units, and a plain apple takes 4.
test "an untended tree bears fifteen plain apples" {
  tab = open_game(first_winter())
  grow(tab)
  expect tab.is_visible("15 apples, and none of the twelve.")
  expect tab.texts(css(".crate li")) == ["Plain × 15"]
  expect tab.count(css(".fruit [data-apple=plain]")) == 15

  // The tips with 12 and 10 units each put out two.
  expect tab.texts(css(".news li")) == ["The tree put out 4 new shoots."]
  tab.click("On to winter")
  expect tab.count(css(".marker .gauge")) == 12 and tab.is_visible("4 days left")
}

test "each apple hangs on its own wood, and is a first taste only once" {
  tab = open_game(first_winter())
  graft(tab, "Ladybird", 5)
  graft(tab, "Lamplighter", 10)
  expect tab.texts(css(".shelf .fed")) == ["2/6", "7/7"]
  expect tab.texts(css(".tally span")) == ["1 of 12 will bear this year", "0 tasted so far"]
  end_winter(tab)
  expect tab.count(css(".shelf .tasted")) == 0
  wait(3s)
  expect tab.texts(css(".tally span")) == ["1 of 12 bore this year", "1 tasted so far"]
  expect tab.texts(css(".shelf .tasted .label")) == ["Ladybird"]
  expect tab.count(css(".fruit [data-place='5'] [data-apple=ladybird]")) == 1
  expect tab.count(css(".fruit [data-apple=ladybird]")) == 1
  expect tab.texts(css(".crate .first .name")) == ["Ladybird"]
  expect tab.is_visible("Lamplighter had too little sap to bear.")

  tab.click("On to winter")
  grow(tab)
  expect tab.count(css(".crate .first")) == 0 and tab.is_visible("Ladybird × 1")
}

test "a twig that starves twice withers, and is brought again" {
  tab = open_game(first_winter())
  graft(tab, "Ladybird", 10)
  grow(tab)
  tab.click("On to winter")
  expect not tab.is_visible("Pick up Ladybird")
  tab.click(marker(10))
  expect tab.has_text(css(".prospects"), "it will wither")
  grow(tab)
  expect tab.is_visible("1 tip withered after two starving summers: Ladybird.")
  tab.click("On to winter")
  expect tab.count(marker(10)) == 0 and tab.is_visible("Pick up Ladybird")
}

test "two varieties that wither are both named, before growing and in autumn" {
  tab = open_game(first_winter())
  graft(tab, "Lamplighter", 10)
  graft(tab, "Ladybird", 19)
  grow(tab)
  tab.click("On to winter")
  tab.click("Grow until autumn")
  expect tab.has_text(css("dialog"), "A starving tip of Lamplighter and Ladybird will wither.")
  tab.click("Grow anyway")
  wait(3s)
  expect tab.is_visible("2 tips withered after two starving summers: Lamplighter and Ladybird.")
}

test "the notebook tells of spring, and then of summer" {
  tab = open_game(first_winter())
  end_winter(tab)
  notebook = css(".notebook h2, .passing")
  expect tab.texts(notebook) == ["Spring, year 1", "The sap rises, and the joins knit."]
  wait(1.5s)
  expect tab.texts(notebook) == ["Summer, year 1", "Each fork takes its share."]
}

test "a reload in spring neither loses the harvest nor repeats it" {
  tab = open_game(first_winter())
  end_winter(tab)
  tab.reload()
  expect tab.is_visible("Autumn, year 1") and tab.texts(css(".crate li")) == ["Plain × 15"]
}

test "a phone shows the whole width of the harvest" {
  tab = open_phone(advised_game(0, 5), 390)
  expect not tab.overflows_horizontally(css(".leaf"))
}

test "a phone opens the harvest at its first taste" {
  var game = winter_after_advice(0, 4)
  while advice.suggest(game) is some(job) { expect game.work(job) }
  tab = open_phone(game, 360)
  grow(tab)
  expect is_in_sight(tab, css(".crate .first"))
}

test "the harvest shows a ring when it has the keyboard's focus" {
  tab = open_game(advised_game(1, 2))
  tab.press_in("On to winter", "shift+tab")
  expect tab.is_focused(css(".leaf")) and outline_of_focus(tab) == "2px solid var(--ink)"
}

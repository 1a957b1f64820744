import test_tabs { BrowserTab, css }
import ./helpers { first_winter, places_of, winter_after_advice }
import ./page_helpers { graft, marker, open_game }

with test_tabs

// The limbs pull 10 × 8, 12 × 11 and 10 × 8, which is 292 in all.
test "the markers show the sap at each fork and tip" {
  tab = open_game(first_winter())
  expect tab.texts(css(".marker .fork")) == ["80", "21", "36", "21", "8", "17", "18", "14"]
  expect tab.texts(css(".marker .gauge"))
    == ["12/4", "6/4", "2/4", "5/4", "8/4", "9/4", "10/4", "7/4", "8/4", "5/4"]
}

test "a branch's card shows how its fork is divided" {
  tab = open_game(first_winter())
  tab.click(marker(5))
  expect tab.texts(css(".prospects"))
    == ["It will get 12 sap, and bear 3 apples at 4 each. It's so well fed that it will sprout."]
  expect tab.is_visible("The fork below divides 21 sap")
  expect tab.texts(css(".shares b")) == ["8", "12"]
  expect tab.texts(css(".shares small"))
    == ["vigor 8 × height 5 × join 100%", "vigor 6 × height 9 × join 100%"]
  expect tab.attribute(css(".shares .chosen .bar span"), "style")?.contains("width: 57%") == true
  expect tab.is_visible("Sap comes in whole units, so 1 stays in the wood.")

  tab.click(marker(10))
  expect tab.texts(css(".prospects")) == ["It will get 2 sap, which is 2 short of an apple."]
}

test "a starving tip's card says what a second such summer would do" {
  tab = open_game(first_winter())
  graft(tab, "Ladybird", 10)
  tab.click(marker(10))
  expect tab.texts(css(".prospects")) == [
    "It will get 1 sap, which is 6 short of an apple. It will starve, and two such summers in a row would kill it.",
  ]
}

test "the keyboard opens a card, and Escape or a second press closes it" {
  tab = open_game(first_winter())
  tab.press_in(marker(0), "enter")
  expect tab.is_visible("The roots will send up 80 sap.")
  tab.press("escape")
  expect tab.count(css(".prospects")) == 0
  tab.press_in(marker(4), "space")
  expect tab.count(css(".prospects")) == 1
  tab.press_in(marker(4), "space")
  expect tab.count(css(".prospects")) == 0
}

test "a fork's card counts only the sap that leaves it" {
  tab = open_game(first_winter())
  tab.click(marker(1))
  expect [1, 4, 5].map(place => tab.texts(marker(place))) == [["21"], ["8"], ["12/4"]]
  expect tab.texts(css(".prospects"))
    == ["It will get 21 sap, and pass 20 to the branches above it. Only tips bear."]
}

// The sap on a branch's marker, which for a tip comes before a slash.
fn sap_shown(tab: BrowserTab, place: Place) -> Int {
  tab.texts(marker(place))[0].cut('/').0.to_int() else panic("a marker shows a number")
}

test "every card agrees with the numbers on the tree" {
  set_time_limit(120s)

  game = winter_after_advice(2, each(0, 4))
  tab = open_game(game)
  places = places_of(game.tree()).filter(place => place != trunk)
  for place in places {
    tab.click(marker(place))
    sap = sap_shown(tab, place)
    above = places.filter(other => below(other) == place).map(other => sap_shown(tab, other))
    told = tab.texts(css(".prospects"))[0]
    if above.is_empty() {
      expect told.starts_with("It will get {sap} sap, ") and not told.contains("pass")
    } else {
      expect told.starts_with("It will get {sap} sap, and pass {above.sum()} to ")
    }

    arriving = sap_shown(tab, below(place))
    beside =
      places.filter(other => below(other) == below(place)).map(other => sap_shown(tab, other))
    left_over = arriving - beside.sum()
    expect tab.is_visible("The fork below divides {arriving} sap")
    expect tab.texts(css(".shares b")) == beside.map(share => "{share}")
    expect tab.texts(css(".left-over"))
      == if left_over == 0 {
        []
      } else {
        ["Sap comes in whole units, so {left_over} stays in the wood."]
      }
  }
}

test "a card's sums count a tie and a bridge" {
  var game = first_winter()
  expect game.work(:graft(5, :ladybird, :lamplighter)) and game.work(:tie(5))
  tab = open_game(game)
  tab.click(marker(5))
  expect tab.texts(css(".shares small"))
    == ["vigor 8 × height 5 × join 100%", "vigor 3 × height 5 × join 72%"]
  expect tab.texts(css(".shares b")) == ["16", "4"]
}

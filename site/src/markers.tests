import test_tabs { BrowserTab, css }
import ./page_helpers { first_winter, lean_ladybird, marker, open_game, open_phone }

with test_tabs

fn marked(tab: BrowserTab) -> List<Int> {
  List
    .filled_by(frame.place_count, place => Int(place))
    .filter(place => tab.is_visible(css(".marker[data-place='{place}'] .withering")))
}

test "a first lean summer isn't marked" {
  tab = open_game(first_winter())
  tab.click("Pick up Ladybird")
  tab.click(marker(4))
  expect tab.name_of(marker(4)) == "Ladybird tip A1: 3 sap, starving" and marked(tab) == []
}

test "a tip that a plan would kill is marked while the plan is open" {
  tab = open_game(lean_ladybird(11))
  expect marked(tab) == []
  tab.click("Pick up Thunderhead")
  tab.click(marker(10))
  expect marked(tab) == [11]
  expect tab.name_of(marker(11)) == "Ladybird tip A12: 3 sap, starving, will wither"
  tab.click("Never mind")
  expect marked(tab) == []
}

test "a dying tip is marked on a phone too, until a plan would save it" {
  tab = open_phone(lean_ladybird(4), 320)
  expect marked(tab) == [4] and tab.bounding_box(css(".marker .withering")).width >= 10.0
  tab.tap(marker(2))
  tab.tap("Prune")
  expect marked(tab) == []
}

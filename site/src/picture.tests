import test_tabs { css }
import ./helpers { winter_after_advice }
import ./page_helpers { marker, open_game }

with test_tabs

// In an SVG, what comes later is drawn on top.
const over_a_tag = ":is(.name-tag ~ *, .name-tag ~ * *)"

test "the outline of a limb that would come off passes under Foxcoat's tag" {
  tab = open_game(winter_after_advice(7, 4))
  tab.click(marker(2))
  tab.click("Prune")
  tag = tab.bounding_box(css(".name-tag", text: "Foxcoat"))
  expect tab.bounding_boxes(css("path.ghost")).any(outline => outline.overlaps(tag))
  expect tab.count(css("path.ghost{over_a_tag}")) == 0
}

// A branch's reach is invisible, and the tags are placed clear of the markers.
test "whatever is in hand, only the branches' buttons are drawn over the tags" {
  tab = open_game(winter_after_advice(7, 4))
  for step in [marker(2), "Prune", "Do it (1 day)", "Take a cutting of Foxcoat", marker(1)] {
    tab.press_in(step, "enter")
    expect tab.count(css(".marker{over_a_tag}")) > 0
    expect tab.count(css("{over_a_tag}:not(.name-tag, .name-tag *, .marker, .marker *, .reach)"))
      == 0
  }
}

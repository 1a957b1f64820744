import test_tabs { BoundingBox, BrowserTab, css, wait }
import ./helpers { careless_game, first_winter }
import ./page_helpers { marker, open_game }

with test_tabs

fn zoom_in(tab: BrowserTab, times: Int) {
  for _ in 0..times {
    tab.click("Zoom in")
    wait(1s)
  }
}

fn is_inside(inner: BoundingBox, outer: BoundingBox) -> Bool {
  inner.x > outer.x - 1.0
    and inner.y > outer.y - 1.0
    and inner.x + inner.width < outer.x + outer.width + 1.0
    and inner.y + inner.height < outer.y + outer.height + 1.0
}

test "Tab brings a branch from the far side of the tree into the frame" {
  tab = open_game(first_winter())
  tab.resize(1280, 800)
  zoom_in(tab, 2)
  tab.focus(marker(9))
  tab.press("tab")
  expect tab.is_focused(marker(10))
  expect is_inside(tab.bounding_box(marker(10)), tab.bounding_box(css(".scene")))
}

test "every branch and bud that Tab reaches is in sight, at any zoom and in any window" {
  set_time_limit(120s)

  (width, height, zooms, key) = each(
    (1280, 800, 1, "tab"),
    (1280, 500, 2, "shift+tab"),
    (740, 360, 2, "tab"),
    (740, 360, 0, "shift+tab"),
    (390, 740, 2, "tab"),
  )

  tab = open_game(careless_game(2, 8))
  tab.resize(width, height)
  tab.click("Pick up Dormouse")
  zoom_in(tab, zooms)
  tab.focus(marker(if key == "tab" { 0 } else { 45 }))
  window = BoundingBox { x: 0.0, y: 0.0, width: F64(width), height: F64(height) }
  for _ in 1..tab.count(css(".marker")) {
    tab.press(key)
    (focused, frame) = (tab.bounding_box(css(".marker:focus")), tab.bounding_box(css(".scene")))
    expect is_inside(focused, frame) and is_inside(focused, window)
    expect not focused.overlaps(tab.bounding_box("Zoom in"))
    expect is_inside(frame, tab.bounding_box(css(".picture")))
  }
}

test "a branch that's pressed with the mouse stays under it" {
  tab = open_game(first_winter())
  zoom_in(tab, 1)
  tab.focus(marker(1))
  tab.press("tab")
  before = tab.bounding_box(marker(3))
  tab.click(marker(3))
  expect tab.bounding_box(marker(3)) == before and tab.is_visible("Plain fork C")
}

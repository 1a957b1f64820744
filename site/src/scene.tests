import test_tabs { BoundingBox, BrowserTab, css, wait }
import ./page_helpers { first_winter, marker, open_game }

with test_tabs

fn zoom_in(tab: BrowserTab, times: Int) {
  for _ in 0..times {
    tab.click("Zoom in")
    wait(1s)
  }
}

fn is_inside(inner: BoundingBox, outer: BoundingBox) -> Bool {
  inner.x > outer.x - 1.0
    and inner.y > outer.y - 1.0
    and inner.x + inner.width < outer.x + outer.width + 1.0
    and inner.y + inner.height < outer.y + outer.height + 1.0
}

test "Tab brings a branch from the far side of the tree into the frame" {
  tab = open_game(first_winter())
  tab.resize(1280, 800)
  zoom_in(tab, 2)
  tab.focus(marker(9))
  tab.press("tab")
  expect tab.is_focused(marker(10))
  expect is_inside(tab.bounding_box(marker(10)), tab.bounding_box(css(".scene")))
}

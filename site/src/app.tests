import test_tabs { css, open_tab }

test "the first tree is drawn, and is all plain wood" with test_tabs {
  tab = open_tab("/")
  expect tab.count(css("[data-wood]")) == 18 and tab.count(css("[data-wood=plain]")) == 18
}

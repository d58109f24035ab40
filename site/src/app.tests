import test_tabs { css, open_tab }

test "the page draws a heap of each load" with test_tabs {
  tab = open_tab("/")
  expect tab.count(css(".drawing")) == 12 + 15 + 18 + 21 + 24
}

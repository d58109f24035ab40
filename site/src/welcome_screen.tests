import test_tabs { css, open_tab }
import ./player { yarns }

test "the first screen's examples are what their captions say" with test_tabs {
  tab = open_tab("/")
  expect tab.texts(css("figcaption strong")) == ["A true pair", "Near twins"]
  shown = [(1, 1), (1, 2), (2, 1), (2, 2)].map(((figure, place)) => {
    yarns(tab, "figure:nth-child({figure}) .drawing:nth-of-type({place})").join(" ")
  })

  expect shown == ["red navy white", "red navy white", "red navy white", "red navy red"]
  expect tab.count(css(".ring")) == 2 and tab.count(css(".best")) == 0
}

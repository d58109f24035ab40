import test_tabs { css }
import ./player { find_pair, read_heap, solve, start_wash, yarns }

test "each pair is pegged on the line once it's found, and not before" with test_tabs {
  tab = start_wash()
  for number in 1..=3 {
    pair = read_heap(tab)[find_pair(tab, []).0]
    expect tab.count(css(".pair")) == number - 1 and tab.count(css(".missing")) == 6 - number
    solve(tab)
    expect tab.attribute(css(".clothesline"), "aria-label") == "{number} of 5 pairs found"
    expect yarns(tab, ".pair:nth-of-type({number}) .drawing:first-child") == pair[..3]
    tab.click("Next heap")
  }
}

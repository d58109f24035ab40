import test_tabs { BrowserTab, css }
import ./player { find_pair, read_heap, solve, start_wash }

with test_tabs

// The socks of a heap, and how its lowest one lies.
fn deal_shown(tab: BrowserTab) -> (List<List<Text>>, Text?) {
  (read_heap(tab), tab.attribute(css("#sock-0 .wool"), "d"))
}

fn are_all_different(deals: [(List<List<Text>>, Text?)]) -> Bool {
  Set.of(deals.map(deal => deal.0)).size == deals.size
    and Set.of(deals.map(deal => deal.1)).size == deals.size
}

test "every wash has new socks that lie in a new way, after starting over or a reload" {
  set_time_limit(240s)
  tab = start_wash()
  var pairs = Set<(Int, Int)>()
  deals = List.filled_by(20, number => {
    if number % 2 == 0 {
      tab.click("Pause")
      tab.click("Start over")
    } else {
      tab.reload()
      tab.click("Start the wash")
    }

    pairs.add(find_pair(tab, []))
    deal_shown(tab)
  })

  expect are_all_different(deals)

  // The pair has 66 places to be, so chance would give about 17 different ones.
  expect pairs.size >= 12
}

test "the later heaps of two washes differ too, even if they're played alike" {
  set_time_limit(60s)
  tab = start_wash()
  var deals = List<(List<List<Text>>, Text?)>()
  for _ in 0..2 {
    for _ in 0..4 {
      solve(tab)
      tab.click("Next heap")
      deals.push(deal_shown(tab))
    }

    tab.reload()
    tab.click("Start the wash")
  }

  expect are_all_different(deals)
}

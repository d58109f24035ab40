import test_tabs { BrowserTab, css }
import ./player { open_game, start_practice, yarns }
import ./samples { saved_chart }

test "the first screen's examples are what their captions say" with test_tabs {
  tab = open_game()
  expect tab.texts(css("figcaption strong")) == ["A true pair", "Near twins"]
  shown = [(1, 1), (1, 2), (2, 1), (2, 2)].map(((figure, place)) => {
    yarns(tab, "figure:nth-child({figure}) .drawing:nth-of-type({place})").join(" ")
  })

  expect shown == ["red navy white", "red navy white", "red navy white", "red navy red"]
  expect tab.count(css(".ring")) == 2 and tab.count(css(".best")) == 0
}

test "the way in is wholly inside any window, however small" with test_tabs {
  set_time_limit(120s)
  history = each("\{}", saved_chart(10, 40_000, 1, 9))
  for width in [320, 427, 544, 545] {
    for height in [200, 267, 400, 481] {
      tab = open_game(window: (width, height), history: history)
      button = tab.bounding_box("Start the wash")
      expect not tab.overflows_horizontally(css("html"))
      expect 0.0 <= button.x and button.x + button.width <= F64(width)
      expect 0.0 <= button.y and button.y + button.height <= F64(height)
      tab.close()
    }
  }
}

test "in a wide window, the bubble stays just above the puppet, however tall the panel grows"
    with test_tabs {
  // A best time and Your eye chart each make the panel taller.
  played = saved_chart(1, 40_000, 1, 9, best_ms: 40_000)
  (width, height) = each((1280, 800), (1024, 600), (1920, 1080), (844, 390))
  has_played = each(false, true)
  tab = open_game(window: (width, height), history: if has_played { played } else { none })
  expect tab.is_visible("Your eye chart") == has_played
    and tab.is_visible(css(".best")) == has_played
  (bubble, puppet) = (tab.bounding_box(css(".bubble")), tab.bounding_box(css(".puppet")))
  expect 0.0 < puppet.y - (bubble.y + bubble.height) <= 50.0
  expect bubble.y + bubble.height <= F64(height)
}

fn is_at_top(tab: BrowserTab, height: Int) -> Bool {
  title = tab.bounding_box(css("h1"))
  tab.bounding_box(css(".welcome")).y == 0.0
    and title.y >= 0.0
    and title.y + title.height <= F64(height)
}

test "on a small phone, the game opens at its title, and Enter starts the wash" with test_tabs {
  set_time_limit(60s)
  (width, height) = each((375, 553), (320, 568))
  tab = open_game(window: (width, height))
  expect is_at_top(tab, height)
  tab.press("enter")
  expect tab.is_visible("Heap 1 of 5 · 12 socks")
}

test "in any window, the first screen is at its top with its button in sight, however it's reached"
    with test_tabs {
  set_time_limit(5m)
  tab = start_practice("toe")
  for width in [320, 427, 545, 844] {
    for height in [200, 320, 400, 481, 700] {
      tab.resize(width, height)
      tab.click("Pause")
      tab.click("Stop practicing")
      for is_reloaded in [false, true] {
        if is_reloaded { tab.reload() }
        button = tab.bounding_box("Start the wash")
        expect is_at_top(tab, height) and tab.is_focused("Start the wash")
        expect button.y + button.height <= F64(height)

        // The browser would bring this scroll back after a reload.
        tab.focus("Your eye chart")
      }

      tab.click("Your eye chart")
      tab.click("Practice toes")
    }
  }
}

import test_tabs { css }
import ./player { fall_for, finish_wash, near_twin_counts, open_game, save_history, start_wash }
import ./samples { history_before_the_chart, saved_chart }
import ./score { score_of }

test "the best time and the skips of earlier washes outlast a reload" with test_tabs {
  set_time_limit(120s)
  tab = start_wash()
  finish_wash(tab, 2s, mistakes: [["cuff", "cuff"]])
  expect tab.count(css(".all-time")) == 0 and not tab.has_text(css(".summary"), "best time")

  tab.reload()
  expect tab.is_visible("Your best time is 16.0 s.")
  tab.click("Start the wash")
  finish_wash(tab, 2s, mistakes: [["toe"]])
  expect tab.texts(css("h1")) == ["You skipped toes most"]
  expect tab.has_text(css(".summary"), "best time")
  expect tab.texts(css(".all-time"))
    == ["Over 2 washes, you've skipped cuffs most. Your best time is 13.0 s."]

  tab.click("Wash again")
  finish_wash(tab, 3s, mistakes: [["toe"]])
  expect not tab.has_text(css(".summary"), "best time")
  expect tab.texts(css(".all-time"))
    == ["Over 3 washes, you've skipped cuffs and toes most. Your best time is 13.0 s."]
}

test "a false match shapes the next heap, even if the page is left first" with test_tabs {
  tab = start_wash()
  fall_for(tab, ["pattern"])
  tab.reload()
  tab.click("Start the wash")
  expect near_twin_counts(tab) == [1, 1, 1, 2]
}

test "the game can be played with a damaged history, or with nowhere to save" with test_tabs {
  tab = open_game(history: `{"washes": -1}`)
  tab.set_storage_full(true)
  tab.click("Start the wash")
  finish_wash(tab, 1s, mistakes: [["heel"]])
  expect tab.texts(css("h1")) == ["You skipped heels most"]
}

test "two tabs that are played at once both add to the history" with test_tabs {
  set_time_limit(120s)
  (first, second) = (start_wash(), start_wash())
  fall_for(second, ["toe"])
  finish_wash(first, 1s, mistakes: [["cuff"]])

  // The second tab's clock has run through those 6 seconds.
  finish_wash(second, 1s)
  expect second.texts(css(".summary")) == ["Five pairs in 14.0 s, with 1 false match."]
  both = "Over 2 washes, you've skipped cuffs and toes most. Your best time is 8.0 s."
  expect [first, second].all(tab => tab.texts(css(".all-time")) == [both])
  saved = read_history(first.stored(:local, "history") else "") else panic("nothing was saved")
  expect saved.chart.washes.map(wash => (wash.ms, wash.score.slips))
    == [(14_000, Tally { toe: 1 }), (8_000, Tally { cuff: 1 })]
}

test "a wash can be finished when a saved count has no room to grow" with test_tabs {
  tab = start_wash()
  save_history(tab, `{"skips": {"toe": 9223372036854775807}}`)
  finish_wash(tab, 1s, mistakes: [["toe"]])
  expect tab.texts(css("h1")) == ["You skipped toes most"]
}

test "a saved best time that's below zero isn't shown" with test_tabs {
  tab = open_game()
  save_history(tab, `{"best_ms": 1500}`)
  expect tab.texts(css(".best")) == ["Your best time is 1.5 s."]
  save_history(tab, `{"best_ms": -1500}`)
  tab.reload()
  expect tab.texts(css(".best")) == []
}

test "whatever number has been saved, a wash can be finished and is recorded" with test_tabs {
  set_time_limit(60s)
  shape = each(`{"washes": N}`, `{"best_ms": N}`, `{"skips": {"toe": N}}`, `{"skips": {"heel": N}}`)
  number = each(Int.min_value(), -1, 1 << 56, Int.max_value())
  tab = start_wash()
  save_history(tab, shape.replace("N", "{number}"))
  finish_wash(tab, 1s, mistakes: [["toe"]])
  saved = json.decode<History>(tab.stored(:local, "history") else panic("nothing was saved"))
  expect saved.best_ms == 8_000 and saved.washes >= 1 and saved.skips.toe >= 1
  expect Feature.all.all(feature => saved.skips.at(feature) >= 0)
}

test "the chart keeps the last ten washes, newest first, and reads back" {
  var history = History {}
  for ms in 1..=12 {
    _ = history.add_wash(ms, Tally {}, score_of([0, ms, 0, 0], [5, 50, 5, 5]))
  }

  expect history.chart.washes.map(wash => wash.ms) == [12, 11, 10, 9, 8, 7, 6, 5, 4, 3]
  expect history.chart.score() == score_of([0, 75, 0, 0], [50, 500, 50, 50])
  expect history.washes == 12 and read_history(json.encode(history)) == history
}

test "a history from before the chart opens with all that it holds, and an empty chart" {
  expect read_history(history_before_the_chart) == History {
    washes: 3,
    best_ms: 40_000,
    skips: Tally { heel: 2, toe: 1 },
    last_heap_skips: Tally { toe: 1 },
    chart: Chart(),
  }
}

test "a saved chart that no play could give counts as damaged" {
  expect read_history(saved_chart(10, 0, 50, 50)) is not none
  (washes, ms, slips, chances) = each(
    (11, 0, 0, 9),
    (1, -1, 0, 9),
    (1, Int.max_value(), 0, 9),
    (1, 0, 10, 9),
    (1, 0, -1, 9),
    (1, 0, -2, -1),
    (1, 0, 3, Int.max_value()),
  )

  expect read_history(saved_chart(Size(washes), ms, slips, chances)) is none
}

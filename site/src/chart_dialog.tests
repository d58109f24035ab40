import test_tabs { css, wait }
import ./layout { is_cramped }
import ./player {
  charted_washes, finish_wash, flawless_chart, near_twin_counts, open_game, read_chart, start_wash,
}
import ./samples { fullest_chart, history_before_the_chart, saved_chart }

with test_tabs

test "after a reload, the first screen opens the same chart, and closes it again" {
  expect not open_game().is_visible("Your eye chart")
  tab = start_wash()
  finish_wash(tab, 2s)
  tab.reload()
  expect read_chart(tab) == []
  tab.click("Your eye chart")
  expect read_chart(tab) == flawless_chart
  expect charted_washes(tab) == ["10.0 s 0 slips in 60 chances"]
  if each(true, false) { tab.click("Close") } else { tab.press("escape") }
  expect read_chart(tab) == [] and tab.is_focused("Your eye chart")
}

test "a history from before the chart keeps all that it holds, and the chart starts empty" {
  tab = open_game(history: history_before_the_chart)
  expect tab.is_visible("Your best time is 40.0 s.") and not tab.is_visible("Your eye chart")
  tab.click("Start the wash")
  expect near_twin_counts(tab) == [1, 1, 2, 1]
  finish_wash(tab, 10s)
  expect charted_washes(tab) == ["50.0 s 0 slips in 65 chances"]
  expect tab.texts(css(".all-time"))
    == ["Over 4 washes, you've skipped heels most. Your best time is 40.0 s."]
}

test "in any window, the fullest chart opens at its heading, and doesn't scroll sideways" {
  set_time_limit(120s)
  (width, height) = each((320, 200), (320, 568), (600, 400), (1280, 800))
  tab = open_game(window: (width, height), history: fullest_chart())
  tab.click("Your eye chart")
  wait(1s)
  expect not is_cramped(tab, ".features li > *, .washes li")
  (dialog, heading) = (tab.bounding_box(css("dialog")), tab.bounding_box(css(".chart h2")))
  expect 0.0 <= dialog.x and dialog.x + dialog.width <= F64(width)
  expect 0.0 <= heading.y and heading.y + heading.height <= F64(height)
  tab.click("Practice patterns")
  expect tab.is_visible("Pattern practice")
}

test "the largest numbers that a saved chart may have can be shown" {
  tab = open_game(history: saved_chart(10, 1 << 53, 1_000, 1_000, other_chances: 1_000))
  tab.click("Your eye chart")
  expect read_chart(tab)[..3] == [
    "Your eye checks toes last",
    "toes: 10,000 slips in 10,000 chances",
    "cuffs: 0 slips in 10,000 chances",
  ]
  expect charted_washes(tab).size == 10
}

test "a saved chart keeps its figures, and is judged by them to the last chance" {
  (chances, verdict) = each((30, "Your eye checks toes last"), (31, "No blind spot yet"))
  tab = open_game(history: saved_chart(1, 40_000, 5, chances, other_chances: 10))
  tab.click("Your eye chart")
  expect read_chart(tab)[..3]
    == [verdict, "toes: 5 slips in {chances} chances", "cuffs: 0 slips in 10 chances"]
}

import test_tabs { BrowserTab, css, wait }
import ./player {
  ask_for_hint, charted_washes, clear_heaps, clock, fall_for, finish_wash, flawless_chart,
  near_twin_counts, one_toe_skip, parts, read_chart, running_skips, slip, solve, speech,
  start_practice, start_wash,
}

with test_tabs

fn practice_heels_after_a_flawless_wash() -> BrowserTab {
  tab = start_wash()
  finish_wash(tab, 2s)
  tab.click("Practice heels")
  tab
}

test "a fast practice has ever more heel twins, and changes neither the chart nor the best time" {
  set_time_limit(60s)
  tab = practice_heels_after_a_flawless_wash()
  for twins in [2, 6, 10, 14, 18] {
    expect near_twin_counts(tab) == [1, twins, 1, 1] and tab.texts(css("h1")) == ["Heel practice"]
    wait(1s)
    solve(tab)
    expect speech(tab)
      == if twins < 18 {
        "No false matches! The next heap has more near twins in heels."
      } else {
        "That's the whole practice. Let's see how it went."
      }

    tab.click(css(".step"))
  }

  expect tab.texts(css("h1")) == ["Heel practice: 0 slips in 50 chances"]
  expect tab.has_text(css(".summary"), "in 5.0 s") and not tab.has_text(css("main"), "best time")
  expect tab.texts(css(".ranking .count")) == List.filled(4, "0 skips")
  expect tab.texts(css("tbody td")).chunks(7).all(row => row[5] == "nothing")
  expect tab.has_text(css("main"), "Each heap had more heel twins than the one before")
  expect read_chart(tab) == flawless_chart
  expect charted_washes(tab) == ["10.0 s 0 slips in 60 chances"]
  tab.reload()
  expect tab.is_visible("Your best time is 10.0 s.")
}

test "a practice's extra skip is shown nowhere, and doesn't reach the next wash" {
  set_time_limit(60s)
  tab = practice_heels_after_a_flawless_wash()
  fall_for(tab, ["toe"])
  solve(tab)
  expect clock(tab) == "3.0 s" and running_skips(tab) == one_toe_skip
  expect speech(tab) == "You skipped toes. The next heap has more near twins in heels and toes."
  tab.click("Next heap")
  expect near_twin_counts(tab) == [1, 4, 3, 1]

  tab.click("Pause")
  tab.click("Start over")
  expect near_twin_counts(tab) == [1, 2, 1, 1] and tab.is_visible("Heel practice")
  tab.click("Pause")
  tab.click("Stop practicing")
  if each(false, true) { tab.reload() }
  tab.click("Start the wash")
  expect near_twin_counts(tab) == [1, 1, 1, 1] and tab.texts(css("h1")) == ["The blues"]
  tab.click("Pause")
  expect tab.is_visible("Start over") and not tab.is_visible("Stop practicing")
}

test "each feature can be practiced from the first screen, and stopping goes back there" {
  part = each(parts)
  tab = start_practice(part)
  expect near_twin_counts(tab) == parts.map(other => if other == part { 2 } else { 1 })
  expect tab.texts(css("h1"))[0].lower_ascii() == "{part} practice"
  tab.click("Pause")
  tab.click("Stop practicing")
  expect tab.is_focused("Start the wash") and tab.count(css("dialog")) == 0
}

test "a practice's heading counts its own feature alone, and no heap that had a hint" {
  tab = start_practice("heel")
  slip(tab, "heel", 1)
  ask_for_hint(tab)
  clear_heaps(tab, 4)
  for _ in 0..2 { slip(tab, "heel", 2) }

  slip(tab, "toe", 1)
  clear_heaps(tab, 1)
  expect tab.texts(css("h1")) == ["Heel practice: 2 slips in 48 chances"]
  expect tab.texts(css(".ranking .count")) == ["5 skips", "1 skip", "0 skips", "0 skips"]
}

test "a practice's heading keeps each number on the same line as its noun" {
  set_time_limit(120s)
  tab = start_practice("heel")
  finish_wash(tab, 1s, mistakes: [["toe"], ["heel"]])
  expect tab.texts(css("h1")) == ["Heel practice: 1 slip in 42 chances"]
  expect tab.texts(css("h1 span")) == ["1 slip", "42 chances"]
  for width in [320, 360, 390, 480, 705, 768, 1280] {
    tab.resize(width, 568)
    expect not tab.overflows_horizontally(css("html, h1"))

    // At the heading's size, one line is under 50 pixels high, and two are over.
    expect tab.bounding_boxes(css("h1 span")).all(phrase => phrase.height < 50.0)
  }
}

test "a practice can be played again, and the wash after it starts where the last wash left off" {
  set_time_limit(120s)
  tab = start_wash()
  finish_wash(tab, 3s)
  tab.click("Wash again")
  finish_wash(tab, 1s, mistakes: [[], [], [], [], ["cuff"]])
  expect tab.has_text(css(".summary"), "best time") and not tab.is_visible("Practice again")
  (saved, all_time) = (tab.stored(:local, "history"), tab.texts(css(".all-time")))

  tab.click("Practice toes")
  finish_wash(tab, 0s, mistakes: [[], [], [], [], ["pattern"]])
  expect not tab.has_text(css(".summary"), "best time") and not tab.is_visible("Copy result")
  expect tab.texts(css(".all-time")) == all_time
  tab.click("Practice again")
  expect near_twin_counts(tab) == [1, 1, 2, 1]
  finish_wash(tab, 1s)
  expect tab.stored(:local, "history") == saved

  tab.click("Wash again")
  expect near_twin_counts(tab) == [2, 1, 1, 1] and tab.texts(css("h1")) == ["The blues"]
}

test "a wash that's finished in another tab during a practice is kept" {
  set_time_limit(60s)
  (practice, other) = (start_practice("cuff"), start_wash())
  fall_for(practice, ["toe"])
  finish_wash(other, 1s, mistakes: [[], [], [], [], ["heel"]])
  saved = other.stored(:local, "history")
  finish_wash(practice, 1s, mistakes: [["toe"]])
  expect practice.stored(:local, "history") == saved and charted_washes(practice).size == 2
}

test "with nowhere to save, a practice doesn't lose the chart" {
  set_time_limit(60s)
  tab = start_wash()
  tab.set_storage_full(true)
  finish_wash(tab, 1s)
  tab.click("Practice heels")
  finish_wash(tab, 1s, mistakes: [["heel"]])
  expect read_chart(tab) == flawless_chart
}

test "random clicks, keys and reloads break nothing in a practice, or with a chart" {
  set_time_limit(120s)
  start_practice("heel").run_random_steps(60)
}

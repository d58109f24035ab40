import test_tabs { BrowserTab, css, wait }
import ./player {
  ask_for_hint, charted_washes, clear_heaps, clock, fall_for, finish_wash, flawless_chart,
  read_chart, slip, start_wash,
}

with test_tabs

test "a flawless wash has no blind spot, and its chart is above the table of heaps" {
  tab = start_wash()
  finish_wash(tab, 2s)
  expect tab.texts(css("h1")) == ["Nothing got past your eye"]
  expect read_chart(tab) == flawless_chart
  expect charted_washes(tab) == ["10.0 s 0 slips in 60 chances"]
  expect tab.texts(css("h2")) == ["No blind spot yet", "How the laundry fought back"]
}

fn fall_three_times() -> BrowserTab {
  tab = start_wash()
  for _ in 0..2 { fall_for(tab, ["toe"]) }

  fall_for(tab, ["cuff", "heel"])
  expect clock(tab) == "9.0 s"
  tab
}

test "the same near twins are one slip, and socks that differ in more are none" {
  tab = fall_three_times()
  clear_heaps(tab, 5)
  expect tab.texts(css("h1")) == ["You skipped toes most"]
  expect read_chart(tab) == [
    "No blind spot yet", "toes: 1 slip in 19 chances", "cuffs: 0 slips in 15 chances",
    "heels: 0 slips in 15 chances", "patterns: 0 slips in 11 chances",
  ]
}

test "a heap with a hint gives no chances and no slips, but its skips still count" {
  tab = fall_three_times()
  ask_for_hint(tab)
  clear_heaps(tab, 5)
  expect tab.texts(css("h1")) == ["You skipped toes most"]
  expect read_chart(tab) == [
    "No blind spot yet", "cuffs: 0 slips in 14 chances", "heels: 0 slips in 14 chances",
    "toes: 0 slips in 18 chances", "patterns: 0 slips in 10 chances",
  ]
}

test "a wash with a hint in every heap is charted with no chances at all" {
  tab = start_wash()
  for _ in 0..5 {
    ask_for_hint(tab)
    clear_heaps(tab, 1)
  }

  expect read_chart(tab) == flawless_chart.map(line => line.replace("15", "0"))
  expect charted_washes(tab) == ["55.0 s 0 slips in 0 chances"]
}

// Plays a wash whose only false matches are in its fifth heap.
fn slip_at_the_end(heels: Int, others: [Text]) -> BrowserTab {
  tab = start_wash()
  clear_heaps(tab, 4)
  slip(tab, "heel", heels)
  for part in others { slip(tab, part, 1) }

  clear_heaps(tab, 1)
  wait(1s)
  tab
}

test "three heel slips are a blind spot unless luck explains them, and the copied result agrees" {
  set_time_limit(60s)
  (heels, others, is_blind_spot) = each((3, 0, true), (3, 1, true), (3, 2, false), (2, 0, false))
  other_parts: List<Text> = ["toe", "cuff"]
  tab = slip_at_the_end(heels, other_parts[..others])
  tab.click("Copy result")
  copied = tab.copied() else panic("nothing was copied")
  expect read_chart(tab)[1] == "heels: {heels} slips in 15 chances"
  if is_blind_spot {
    expect read_chart(tab)[0] == "Your eye checks heels last"
    expect copied.ends_with("and skipped heels most. My eye checks heels last.")
    expect tab.texts(css(".features li:has(.flagged) strong")) == ["heels"]
  } else {
    expect read_chart(tab)[0] == "No blind spot yet" and tab.count(css(".features .flagged")) == 0
    expect copied.ends_with("and skipped heels most.")
  }
}

test "the heading and the copied result name every blind spot, whatever this wash skipped" {
  tab = start_wash(
    history: `{"chart": {"washes": [{"ms": 90000, "score": {"slips": {"heel": 10, "toe": 11}, `
      + `"chances": {"cuff": 15, "heel": 15, "toe": 15, "pattern": 15}}}]}}`
  )

  finish_wash(tab, 1s)
  tab.click("Copy result")
  expect read_chart(tab)[..3] == [
    "Your eye checks heels and toes last",
    "toes: 11 slips in 30 chances",
    "heels: 10 slips in 30 chances",
  ]
  expect (tab.copied() else "").ends_with("skipped nothing. My eye checks heels and toes last.")
}

test "the bars go by slips per chance, and not by slips" {
  tab = start_wash()
  finish_wash(tab, 1s, mistakes: [["toe"], ["toe"], ["toe"], ["toe"], ["toe", "cuff"]])
  expect tab.texts(css("h1")) == ["You skipped toes most"]
  expect read_chart(tab)[..3]
    == ["No blind spot yet", "cuffs: 1 slip in 5 chances", "toes: 5 slips in 45 chances"]
  for row, percent in [100, 55, 0, 0] {
    style = tab.attribute(css(".features li:nth-child({row + 1}) .bar"), "style") else ""
    expect style.contains(" {percent}%")
  }
}

test "a blind spot lasts for ten finished washes, and one that's given up doesn't count" {
  set_time_limit(5m)
  tab = slip_at_the_end(3, [])
  for _ in 0..9 {
    tab.click("Wash again")
    clear_heaps(tab, 5)
    wait(1s)
  }

  expect read_chart(tab) == [
    "Your eye checks heels last", "heels: 3 slips in 155 chances", "cuffs: 0 slips in 150 chances",
    "toes: 0 slips in 150 chances", "patterns: 0 slips in 150 chances",
  ]
  expect charted_washes(tab)[8..] == ["0.0 s 0 slips in 65 chances", "9.0 s 3 slips in 60 chances"]

  saved = tab.stored(:local, "history")
  tab.click("Wash again")
  clear_heaps(tab, 2)
  tab.click("Pause")
  tab.click("Start over")
  expect tab.stored(:local, "history") == saved

  finish_wash(tab, 1s)
  expect read_chart(tab) == flawless_chart.map(line => {
    line.replace("15", if line.starts_with("heels") { "155" } else { "150" })
  })

  washes = charted_washes(tab)
  expect washes.size == 10 and washes[0] == "5.0 s 0 slips in 60 chances"
  expect tab.texts(css(".all-time"))[0].starts_with("Over 11 washes")
}

test "with nowhere to save, the report still charts its wash" {
  tab = start_wash()
  tab.set_storage_full(true)
  finish_wash(tab, 1s)
  expect read_chart(tab) == flawless_chart
}

test "falling for one toe twin in every heap is a blind spot from the fourth wash on" {
  set_time_limit(5m)
  tab = start_wash()
  for washes in 1..=11 {
    finish_wash(tab, 0s, mistakes: List.filled(5, ["toe"]))
    tab.click("Copy result")
    is_named = washes >= 4
    expect read_chart(tab)[0]
      == if is_named { "Your eye checks toes last" } else { "No blind spot yet" }
    expect tab.count(css(".features li:has(.flagged)", showing: "toes")) == Int(is_named)
    expect (tab.copied() else "").ends_with("My eye checks toes last.") == is_named
    for (after, slips, chances, others) in [(3, 15, 145, 15), (4, 20, 195, 20), (11, 50, 500, 50)] {
      if washes != after { continue }
      expect read_chart(tab)[1..] == [
        "toes: {slips} slips in {chances} chances",
        "cuffs: 0 slips in {others} chances",
        "heels: 0 slips in {others} chances",
        "patterns: 0 slips in {others} chances",
      ]
    }

    tab.click("Wash again")
  }
}

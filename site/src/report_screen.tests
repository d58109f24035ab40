import test_tabs { BrowserTab, css }
import ./layout { is_cramped }
import ./player {
  clock, deal_until, find_pair, finish_wash, near_twin_counts, one_toe_skip, pairs_differing_in,
  parts, read_heap, running_skips, solve, start_wash, tap,
}
import ./samples { fullest_chart }

with test_tabs

test "the report adds up a wash" {
  set_time_limit(120s)
  tab = start_wash()
  finish_wash(tab, 10s, mistakes: [["toe", "toe"], [], ["heel toe"], ["toe"], ["cuff", "heel"]])
  expect tab.texts(css("h1")) == ["You skipped toes most"]
  expect tab.texts(css(".summary")) == ["Five pairs in 1:08.0, with 6 false matches."]
  expect tab.texts(css(".diagram .flagged text")) == ["toe"]
  expect tab.texts(css(".ranking strong")) == ["toes", "heels", "cuffs", "patterns"]
  expect tab.texts(css(".ranking .count")) == ["4 skips", "2 skips", "1 skip", "0 skips"]
  for row, percent in [100, 50, 25, 0] {
    style = tab.attribute(css(".ranking li:nth-child({row + 1}) .bar"), "style") else ""
    expect style.contains(" {percent}%")
  }

  expect tab.texts(css("tbody td")).chunks(7).map(row => row.join("|")) == [
    "The blues|1|1|1|1|toes|16.0 s",
    "The pinks|1|1|5|1|nothing|10.0 s",
    "The greens|2|2|6|2|heels and toes|13.0 s",
    "The yellows|2|4|8|2|toes|13.0 s",
    "The lilacs|2|4|12|2|cuffs and heels|16.0 s",
  ]
}

test "the table keeps cuffs and patterns apart, and the ring is where its label points" {
  tab = start_wash()
  finish_wash(tab, 1s, mistakes: [["pattern"]])
  expect tab.texts(css("tbody tr:nth-child(2) td"))[1..5] == ["1", "1", "1", "5"]
  for (end, center) in [("x2", "cx"), ("y2", "cy")] {
    expect tab.attribute(css(".flagged line"), end)?.to_float()
      == tab.attribute(css(".ring circle:first-child"), center)?.to_float()
  }
}

// If the true pair has red toes, the position of a sock that's the same but for its navy toe.
fn navy_toed_decoy(tab: BrowserTab) -> Int? {
  heap = read_heap(tab)
  pair = heap[pairs_differing_in(heap, [])[0].0]
  if pair[2] == "red" { heap.find([pair[0], pair[1], "navy", pair[3]]) } else { none }
}

test "a near twin of the true pair is counted once, in the heap, the skips and the table" {
  set_time_limit(480s)
  tab = start_wash()
  tap(tab, deal_until(tab, () => navy_toed_decoy(tab)))
  tap(tab, find_pair(tab, []).1)
  expect near_twin_counts(tab) == [1, 1, 1, 1] and clock(tab) == "3.0 s"
  expect running_skips(tab) == one_toe_skip
  solve(tab)
  tab.click("Next heap")
  expect near_twin_counts(tab) == [1, 1, 5, 1]
  for _ in 0..4 {
    solve(tab)
    tab.click(css(".step"))
  }

  rows = tab.texts(css("tbody td")).chunks(7).map(row => row[1..5].join(" "))
  expect rows[..2] == ["1 1 1 1", "1 1 5 1"]
}

test "a wash with no false matches blames no feature" {
  tab = start_wash()
  finish_wash(tab, 1s)
  expect tab.texts(css("h1")) == ["Nothing got past your eye"]
  expect tab.count(css(".flagged")) == 0
  expect tab.texts(css(".ranking .count")) == ["0 skips", "0 skips", "0 skips", "0 skips"]
}

test "neither a first wash nor a tie is a best time, but a faster one is" {
  set_time_limit(120s)
  tab = start_wash()
  for _ in 0..2 {
    finish_wash(tab, 2s)
    expect tab.texts(css(".summary")) == [
      "Five pairs in 10.0 s, with 0 false matches. Go faster, and see which detail slips first.",
    ]
    tab.click("Wash again")
  }

  finish_wash(tab, 1s, mistakes: [["toe"]])
  expect tab.texts(css(".summary"))
    == ["Five pairs in 8.0 s, with 1 false match. That's your best time yet!"]
}

test "another wash starts afresh, but remembers what was skipped in the last heap" {
  tab = start_wash()
  finish_wash(tab, 1s, mistakes: [["toe"], [], [], [], ["heel"]])
  tab.click("Wash again")
  expect tab.is_visible("Heap 1 of 5 · 12 socks") and clock(tab) == "0.0 s"
  expect near_twin_counts(tab) == [1, 2, 1, 1]
}

test "the result can be copied" {
  tab = start_wash()
  finish_wash(tab, 2s, mistakes: [["cuff"]])
  tab.click("Copy result")
  expect tab.copied()
    == "The Only Matching Socks: I found five pairs in 13.0 s, and skipped cuffs most."
}

test "word of a copied result doesn't cover the next wash's heap, or come back with its report" {
  set_time_limit(60s)
  tab = start_wash()
  finish_wash(tab, 1s)
  tab.click("Copy result")
  expect tab.is_visible(css(".toast"))
  tab.click("Wash again")
  expect not tab.is_visible(css(".toast"))
  finish_wash(tab, 2s)
  expect not tab.is_visible(css(".toast"))
}

test "a player who skipped everything equally isn't said to have skipped anything most" {
  tab = start_wash()
  finish_wash(tab, 1s, mistakes: [["cuff heel toe pattern"]])
  expect tab.texts(css("h1")) == ["You skipped everything equally"]
  tab.click("Copy result")
  expect tab.copied()
    == "The Only Matching Socks: I found five pairs in 8.0 s, and skipped everything equally."
}

// Which features a sentence singles out, and whether it says "nothing" or "equally".
fn gist(sentence: Str) -> List<Text> {
  (parts + ["nothing", "equally"]).filter(word => sentence.lower_ascii().contains(word))
}

test "the heading, the copied result and the count of all washes tell of the same features" {
  set_time_limit(60s)
  choice = each(0..16)
  skipped = [0, 1, 2, 3].filter(i => (choice >> i) % 2 == 1).map(i => parts[i])
  tab = start_wash(history: `{"washes": 1}`)
  finish_wash(tab, 1s, mistakes: [skipped])
  tab.click("Copy result")
  expected: List<Text> = match skipped.size {
    0 => ["nothing"]
    4 => ["equally"]
    else => skipped
  }

  sentences = tab.texts(css("h1, .all-time")) + [tab.copied() else panic("nothing was copied")]
  expect sentences.map(gist) == [expected, expected, expected]
}

test "from 320 pixels up, the fullest chart and table are compact, and don't scroll sideways" {
  set_time_limit(120s)
  tab = start_wash(history: fullest_chart())
  finish_wash(tab, 61s, mistakes: List.filled(5, ["cuff heel toe pattern"]))
  var faults = List<Text>()
  for width in [320, 360, 390, 480, 544, 580, 600, 640, 704, 705, 768, 769, 865, 1280] {
    tab.resize(width, 700)
    if is_cramped(tab, "th, td") { faults.push("{width}: the table is cramped") }
    if is_cramped(tab, ".features li > *, .washes li") {
      faults.push("{width}: the chart is cramped")
    }

    if tab.bounding_box(css("table")).height > 340.0 { faults.push("{width}: the table is long") }
    if tab.bounding_box(css(".chart")).height > 700.0 { faults.push("{width}: the chart is long") }
    expect tab.texts(css("th")).size == 7 and tab.texts(css("td")).size == 35
  }

  expect faults == []
}

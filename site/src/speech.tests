import random
import test_tabs { BrowserTab, css }
import ./player { ask_for_hint, fall_for, find_pair, read_heap, solve, start_wash, tap, yarns }
import ./samples { one_of_each }
import ./sock { Sock, differences }
import ./tally { Tally }

with test_tabs

test "the puppet says what was different about a false match" {
  tab = start_wash()
  heap = read_heap(tab)
  (first, second) = find_pair(tab, ["heel"])
  fall_for(tab, ["heel"])
  expect player.speech(tab) == "Look at the heels: {heap[first][1]} and {heap[second][1]}."
  fall_for(tab, ["cuff", "toe", "pattern"])
  expect player.speech(tab) == "The cuffs, toes and patterns are different."
  solve(tab)
  expect player.speech(tab)
    == "You skipped cuffs, heels, toes and patterns. The next heap has more near twins that differ only there."
}

test "the puppet stops asking for a twin once the sock is put down" {
  tab = start_wash()
  tap(tab, 0)
  expect player.speech(tab) == "Tap its twin, or tap it again to put it down."
  tap(tab, 0)
  expect player.speech(tab) == "Tap the only two socks that match exactly."
}

test "the puppet greets each heap of a flawless wash, and says what comes after each find" {
  set_time_limit(60s)
  tab = start_wash()
  var cries = List<Text>(), forecasts = List<Text>()
  for _ in 0..5 {
    cries.extend(tab.texts(css(".bubble strong")))
    solve(tab)
    forecasts.push(player.speech(tab))
    tab.click(css(".step"))
  }

  expect cries == [
    "I'm in there, with my twin!", "Oh no. Washed again.", "Who keeps doing this?",
    "That was the spin cycle.", "One last heap!",
  ]
  expect forecasts[..4].all(said => {
    said == "No false matches! Next, a few more near twins of every kind."
  })

  expect forecasts[4] == "That's the whole wash, and I know how you look at socks."
}

fn portrait(tab: BrowserTab) -> List<Text> { yarns(tab, ".puppet") }

fn has_pattern(tab: BrowserTab) -> Bool { tab.count(css("#puppet-fabric:has(path)")) == 1 }

test "the puppet gives nothing away until a hint, and is shown whole once it's found" {
  tab = start_wash()
  pair = read_heap(tab)[find_pair(tab, []).0]
  expect portrait(tab) == ["?", "?", "?"] and not has_pattern(tab)
  ask_for_hint(tab)
  expect player.speech(tab) == "I have {pair[3]}!"
  expect portrait(tab) == ["?", "?", "?"] and has_pattern(tab)
  ask_for_hint(tab)
  expect player.speech(tab) == "My cuff is {pair[0]}!"
  expect portrait(tab) == [pair[0], "?", "?"] and tab.count(css(".sock .eye")) == 0
  solve(tab)
  expect portrait(tab) == pair[..3] and tab.count(css(".sock .eye")) == 4
}

// Two drawings of one pattern have the same number of corners, however they're bent.
fn corners(tab: BrowserTab, selector: Str) -> Int {
  path = tab.attribute(css(selector), "d") else panic("nothing is drawn")
  path.bytes.count(letter => letter == 'L')
}

test "the puppet that's found wears its twin's pattern" {
  tab = start_wash()
  for _ in 0..4 {
    (twin, _) = find_pair(tab, [])
    solve(tab)
    expect corners(tab, "#puppet-fabric path") == corners(tab, "#sock-{twin} .pattern")
    tab.click("Next heap")
  }
}

// How many there are in a heap of what the puppet has promised more of.
fn promised(said: Str, socks: [Sock], feature: Feature) -> Int {
  kinds = one_of_each(socks)
  twins = kinds.map(one => kinds.count(other => differences(one, other) == [feature]))
  if said.contains("more socks") { return twins.count(count => count > 0) }
  expect said.contains("more near twins")
  twins.sum(count => count) / 2
}

// Three socks can make three near twins, so more near twins needn't mean more socks.
test "the next heap always has what the puppet promised" {
  set_time_limit(60s)
  var rng = random.new(each(0..30))
  var wash = Wash(Tally {}, 1.0, edit rng)
  while not wash.is_on_last_heap() {
    heap = copy wash.hunt.heap
    first = rng.below(heap.socks.size)
    second = heap.socks.find_where(other => other != heap.socks[first]) else panic("all alike")
    for at in [first, second, heap.puppet, heap.twin] { _ = wash.tap(at) }

    said = speech(wash, :tapped(:found)).detail
    wash = wash.with_next_heap(1.0, edit rng) else panic("the wash ended early")
    for feature in differences(heap.socks[first], heap.socks[second]) {
      expect said.contains("{feature.name}s")
      expect promised(said, wash.hunt.heap.socks, feature) > promised(said, heap.socks, feature)
    }
  }
}

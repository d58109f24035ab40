// A player for the page tests, who knows only what the page shows.
import test_tabs { BrowserTab, css, open_blank_tab, wait }
import ./loads { Yarn }
import ./samples { one_of_each, saved_chart }

pub const parts: List<Text> = ["cuff", "heel", "toe", "pattern"]

// Opens the first screen, in a window that's 1280 by 800 unless `window` gives its width and
// height. The sound is off, since the simulated browser has none.
pub fn open_game(
  window: (Int, Int)? = none,
  has_touch_screen: Bool = false,
  history: Text? = none,
) -> BrowserTab {
  tab = open_blank_tab()
  if has_touch_screen { tab.add_touch_screen() }
  if window is some((width, height)) { tab.resize(width, height) }
  if history is some(text) { save_history(tab, text) }
  tab.store(:local, "muted", "true")
  tab.visit("/")
  tab
}

// A page that's open hears of this as it would of another tab's wash.
pub fn save_history(tab: BrowserTab, text: Str) { tab.store(:local, "history", text) }

pub fn start_wash(
  window: (Int, Int)? = none,
  has_touch_screen: Bool = false,
  history: Text? = none,
) -> BrowserTab {
  tab = open_game(window: window, has_touch_screen: has_touch_screen, history: history)
  tab.click("Start the wash")
  tab
}

// Starts from the first screen, with one wash on the chart. `part` is a word such as "heel".
pub fn start_practice(part: Str) -> BrowserTab {
  tab = open_game(history: saved_chart(1, 40_000, 1, 9))
  tab.click("Your eye chart")
  tab.click("Practice {part}s")
  tab
}

pub fn sock(at: Int) -> Text { css("#sock-{at}") }

// Each sock as its label has it, such as ["red", "navy", "red", "dots"].
pub fn read_heap(tab: BrowserTab) -> List<List<Text>> {
  List.filled_by(Size(tab.count(css(".sock"))), at => {
    label = tab.attribute(sock(at), "aria-label") else panic("a sock has no label")
    label.split_text(", ").list().map(part => "{part.cut(' ').0}")
  })
}

// The positions of the pairs that differ in these parts, and in no others.
pub fn pairs_differing_in(heap: [List<Text>], wanted: [Text]) -> List<(Int, Int)> {
  var pairs = List<(Int, Int)>()
  for second, b in heap {
    for first, a in heap[..second] {
      if [0, 1, 2, 3].all(i => (a[i] != b[i]) == wanted.has(parts[i])) {
        pairs.push((first, second))
      }
    }
  }

  pairs
}

pub fn near_twin_counts(tab: BrowserTab) -> List<Int> {
  heap = one_of_each(read_heap(tab))
  parts.map(part => Int(pairs_differing_in(heap, [part]).size))
}

pub fn find_pair(tab: BrowserTab, differing_in: [Text]) -> (Int, Int) {
  pairs_differing_in(read_heap(tab), differing_in).first() else panic("there's no such pair")
}

// Starts over until the first heap has what a test needs.
pub fn deal_until<T>(tab: BrowserTab, find: fn() -> T?) -> T {
  for _ in 0..300 {
    if find() is some(found) { return found }
    tab.click("Pause")
    tab.click("Start over")
  }

  panic("no heap had it")
}

// The middle of a bent sock's box may be off the sock, so this sends the click to the sock itself.
pub fn tap(tab: BrowserTab, at: Int) { tab.fire_event(sock(at), "click") }

pub fn fall_for(tab: BrowserTab, differing_in: [Text]) {
  (first, second) = find_pair(tab, differing_in)
  tap(tab, first)
  tap(tab, second)
}

// Falls for this many different near twins of one kind.
pub fn slip(tab: BrowserTab, part: Text, count: Int) {
  heap = read_heap(tab)
  kinds = one_of_each(heap)
  for (first, second) in pairs_differing_in(kinds, [part])[..count] {
    for kind in [first, second] { tap(tab, heap.find(kinds[kind]) else panic("no such sock")) }
  }
}

pub fn solve(tab: BrowserTab) { fall_for(tab, []) }

pub fn clock(tab: BrowserTab) -> Text { tab.texts(css(".clock")).join("|") }

pub fn speech(tab: BrowserTab) -> Text { tab.texts(css(".bubble span")).join("|") }

// What's really drawn for the cuff, heel and toe of the one sock that this selector matches.
pub fn yarns(tab: BrowserTab, selector: Str) -> List<Text> {
  parts[..3].map(part => {
    fill = tab.attribute(css("{selector} .{part}"), "fill") else panic("there's no {part}")
    Yarn.all.first_where(yarn => yarn.color == fill)?.name else "?"
  })
}

// The position of the sock that's lifted, if one is. It's known by its outline.
pub fn lifted(tab: BrowserTab) -> Int? {
  if not tab.is_visible(css(".lifted")) { return none }
  outline = tab.attribute(css(".lifted .wool"), "d")
  for at in 0..tab.count(css(".sock")) {
    if tab.attribute(css("#sock-{at} .wool"), "d") == outline { return at }
  }

  panic("the lifted sock isn't in the heap")
}

// Plays from the first heap to the report, and takes this long over each. A heap's mistakes are
// false matches, such as "cuff toe" for two socks that differ in those parts.
pub fn finish_wash(tab: BrowserTab, each_takes: Duration, mistakes: [List<Text>] = []) {
  for number in 0..5 {
    wait(each_takes)
    for mistake in mistakes.get(number) else [] {
      fall_for(tab, mistake.words().list().map(word => "{word}"))
    }

    solve(tab)
    tab.click(if number < 4 { "Next heap" } else { "See what you skip" })
  }

  wait(1s)
}

// Finds this many pairs at once, and goes on from each.
pub fn clear_heaps(tab: BrowserTab, count: Int) {
  for _ in 0..count {
    solve(tab)
    tab.click(css(".step"))
  }
}

fn read_bars(tab: BrowserTab, list: Str, figure: Str) -> List<Text> {
  (names, figures) = (tab.texts(css("{list} strong")), tab.texts(css("{list} {figure}")))
  expect names.size == figures.size
  List.filled_by(names.size, i => "{names[i]}: {figures[i]}")
}

// The bars of "What your eye has skipped", from the top, which only a large window shows.
pub fn running_skips(tab: BrowserTab) -> List<Text> { read_bars(tab, ".so-far", ".count") }

// What `running_skips` gives after one false match of toe twins.
pub const one_toe_skip: List<Text> = [
  "toes: 1 skip", "cuffs: 0 skips", "heels: 0 skips", "patterns: 0 skips",
]

// The eye chart's heading, and then its bars, such as "toes: 1 slip in 19 chances".
pub fn read_chart(tab: BrowserTab) -> List<Text> {
  tab.texts(css(".chart h2")) + read_bars(tab, ".features", ".slips")
}

// What `read_chart` gives after one wash with no false match.
pub const flawless_chart: List<Text> = [
  "No blind spot yet", "cuffs: 0 slips in 15 chances", "heels: 0 slips in 15 chances",
  "toes: 0 slips in 15 chances", "patterns: 0 slips in 15 chances",
]

pub fn charted_washes(tab: BrowserTab) -> List<Text> { tab.texts(css(".washes li")) }

// This takes a second.
pub fn ask_for_hint(tab: BrowserTab) {
  wait(1s)
  tab.click("Hint (+10 s)")
}

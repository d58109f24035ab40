// Until a hint or the find, the page has to treat the true pair like any other two socks.
import test_tabs { BrowserTab, css, wait }
import ./player { ask_for_hint, find_pair, read_heap, sock, solve, start_wash, tap, yarns }

with test_tabs

// A test can't list an element's attributes, so these are the ones that could set a sock apart.
const attributes: List<Text> = [
  "class", "style", "transform", "opacity", "visibility", "display", "filter", "mask", "clip-path",
  "color", "cursor", "pointer-events", "fill-opacity", "stroke", "stroke-width", "stroke-opacity",
  "stroke-dasharray", "role", "tabindex", "autofocus", "title", "aria-pressed", "aria-disabled",
  "aria-hidden", "aria-current", "aria-description", "aria-describedby",
]

const paths_per_sock = 8

// How a sock is drawn, apart from its shapes and colors, and from its turn to land.
fn treatment(tab: BrowserTab, at: Int) -> List<Text> {
  treatment_of(tab, "#sock-{at}").map(line => line.replace("delay: {8 * at}ms", "delay: by layer"))
}

// The same for any element that has a sock's drawing in it.
fn treatment_of(tab: BrowserTab, selector: Str) -> List<Text> {
  var found: List<Text> = ["{tab.count(css("{selector} *"))} elements"]
  elements = [css(selector), css("{selector} > .drawing")]
    + List.filled_by(paths_per_sock, i => css("{selector} > .drawing > :nth-child({i + 1})"))

  for i, element in elements {
    for name in attributes {
      value = tab.attribute(element, name) else continue
      found.push("{i} {name}={value}")
    }
  }

  found
}

// The true pair, and then two other socks.
fn pair_and_others(tab: BrowserTab) -> List<Int> {
  (first, second) = find_pair(tab, [])
  [first, second] + [0, 1, 2, 3].filter(at => at != first and at != second)[..2]
}

fn are_alike(tab: BrowserTab, socks: [Int]) -> Bool {
  Set.of(socks.map(at => treatment(tab, at))).size == 1
}

// How many things are drawn in the heap, apart from its socks.
fn marks(tab: BrowserTab) -> Int { tab.count(css(".heap > :not(.sock)")) }

fn is_puppet_blank(tab: BrowserTab) -> Bool {
  yarns(tab, ".puppet") == ["?", "?", "?"] and tab.count(css("#puppet-fabric path")) == 0
}

test "the true pair is drawn like any other sock, in every heap, until it's found" {
  set_time_limit(60s)
  tab = start_wash()
  for _ in 0..5 {
    socks = pair_and_others(tab)
    expect are_alike(tab, socks) and marks(tab) == 0
    expect tab.is_focused("The heap") and is_puppet_blank(tab)
    solve(tab)
    expect not are_alike(tab, socks) and marks(tab) == 2 and not is_puppet_blank(tab)
    tab.click(css(".step"))
  }
}

test "neither a long search nor a pause sets the true pair apart" {
  set_time_limit(120s)
  tab = start_wash()
  socks = pair_and_others(tab)
  wait(2m)
  expect are_alike(tab, socks) and marks(tab) == 0 and is_puppet_blank(tab)
  tab.click("Pause")
  tab.click("Keep looking")
  expect are_alike(tab, socks) and marks(tab) == 0
}

test "picking up one of the true pair is like picking up any sock, and its twin doesn't stir" {
  tab = start_wash()
  socks = pair_and_others(tab)
  responses = socks.map(held => {
    tap(tab, held)
    expect are_alike(tab, socks.filter(at => at != held)) and marks(tab) == 1
    expect is_puppet_blank(tab)
    expect tab.attribute(css(".glow"), "d") == tab.attribute(css("#sock-{held} .wool"), "d")
    response =
      (treatment(tab, held), tab.texts(css("aside")), tab.attribute(css(".puppet"), "class"))
    tap(tab, held)
    response
  })

  expect Set.of(responses).size == 1
}

test "one of the true pair is lifted just as any sock is, and to the same place" {
  tab = start_wash()
  lifts = pair_and_others(tab).map(held => {
    tap(tab, held)
    marks_around = [".bubble", ".hand", ".halo"].flat_map(part => {
      attributes.map(name => tab.attribute(css(part), name))
    })

    lift = (treatment_of(tab, ".lifted"), marks_around, tab.bounding_box(css(".lifted")))
    tap(tab, held)
    lift
  })

  expect lifts.all(lift => lift == lifts[0])
}

test "a false match doesn't tell which of its socks is one of the true pair" {
  tab = start_wash()
  [puppet, twin, other, bystander] = pair_and_others(tab) else panic("not four socks")
  for (first, second) in [(puppet, other), (other, puppet)] {
    tap(tab, first)
    tap(tab, second)
    expect are_alike(tab, [puppet, other]) and are_alike(tab, [twin, bystander])
    expect marks(tab) == tab.count(css(".ring")) and is_puppet_blank(tab)
  }
}

test "a hint fades just the socks that it rules out, and leaves the rest alike" {
  tab = start_wash()
  heap = read_heap(tab)
  pair = heap[find_pair(tab, []).0]

  // The pattern is the last word of a sock's label, and the cuff is the first.
  var told = List<Int>()
  for hinted in [3, 0] {
    ask_for_hint(tab)
    told.push(hinted)
    var left = List<Int>()
    for at, words in heap {
      is_left = told.all(part => words[part] == pair[part])
      expect tab.count(css("#sock-{at}.faded")) == if is_left { 0 } else { 1 }
      if is_left { left.push(at) }
    }

    expect are_alike(tab, left) and marks(tab) == 0
  }
}

test "the arrow keys lead to the true pair as they do to every other sock" {
  tab = start_wash()
  var reached = Set<Text?>()
  for at in 0..12 {
    for key in ["left", "right", "up", "down"] {
      tab.press_in(sock(at), key)
      if not tab.is_focused(sock(at)) { reached.add(tab.attribute(css(".sock:focus"), "id")) }
    }
  }

  expect reached.size == 12
}

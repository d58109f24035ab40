// Plays the page at random beside a plain model of the README's rules. This covers game.stet, which
// stands between the player and the proved rules. The model knows only the socks' labels.
import test_tabs { BrowserTab, css, wait }
import ./player { clock, find_pair, lifted, parts, read_heap, running_skips, sock, start_wash, tap }

with test_tabs

type Step =
  | tap_any(u8)
  | tap_first_of_pair
  | tap_second_of_pair
  | escape
  | hint
  | think
  | pause
  | go_on

type Steps = List<Step> where it.size <= 30

data Model {
  heap: List<List<Text>>,
  pair: List<Text>,
  held: Int? = none,
  hints: Int = 0,
  is_solved: Bool = false,
  // These two are for the whole wash.
  seconds: Int = 0,
  skips: List<Int> = [0, 0, 0, 0],
}

fn model_of(tab: BrowserTab) -> Model {
  heap = read_heap(tab)
  Model { pair: heap[find_pair(tab, []).0], heap }
}

fn Model.is_faded(self, at: Int) -> Bool {
  if @is_solved { return @heap[at] != @pair }
  (@hints >= 1 and @heap[at][3] != @pair[3]) or (@hints >= 2 and @heap[at][0] != @pair[0])
}

fn Model.tap(edit self, at: Int) {
  if @is_solved or @is_faded(at) { return }
  held = @held.take() else {
    @held = at
    return
  }

  if held == at { return }
  @is_solved = @heap[held] == @heap[at]
  if not @is_solved { @seconds += 3 }
  for part in 0..4 {
    if @heap[held][part] != @heap[at][part] { @skips[part] += 1 }
  }
}

fn Model.hint(edit self) {
  if @is_solved or @hints == 2 { return }
  @hints += 1
  @seconds += 10
  if @held is some(at) and @is_faded(at) { @held = none }
}

fn Model.think(edit self) {
  if not @is_solved { @seconds += 1 }
}

fn take_step(tab: BrowserTab, edit model: Model, step: Step) {
  match step {
    :tap_any(number) => tap_both(tab, edit model, number % model.heap.size)
    :tap_first_of_pair => tap_both(tab, edit model, find_pair(tab, []).0)
    :tap_second_of_pair => tap_both(tab, edit model, find_pair(tab, []).1)
    :escape => {
      tab.press_in("The heap", "escape")
      model.held = none
    }
    :hint => {
      wait(1s)
      model.think()
      tab.press_in("The heap", "h")
      model.hint()
    }
    :think => {
      wait(1s)
      model.think()
    }
    :pause => {
      tab.press_in("The heap", "p")
      wait(5s)
      expect lifted(tab) is none
      if not model.is_solved { tab.click("Keep looking") }
    }
    :go_on => if model.is_solved and model.heap.size < 24 {
      tab.click("Next heap")
      model = Model { ..model_of(tab), seconds: model.seconds, skips: model.skips }
    }
  }
}

fn tap_both(tab: BrowserTab, edit model: Model, at: Int) {
  tap(tab, at)
  model.tap(at)
}

fn expect_agreement(tab: BrowserTab, model: Model) {
  expect read_heap(tab) == model.heap and lifted(tab) == model.held
  for at in 0..model.heap.size {
    expect tab.attribute(sock(at), "aria-pressed") == "{model.held == at}"
    expect (tab.count(css("#sock-{at}.faded")) == 1) == model.is_faded(at)
  }

  (minutes, seconds) = (model.seconds / 60, model.seconds % 60)
  expect clock(tab)
    == if minutes == 0 { "{seconds}.0 s" } else { "{minutes}:{seconds.zero_pad(2)}.0" }
  expect (tab.count(css(".step.primary")) == 1) == model.is_solved
  bars = running_skips(tab)
  for i, part in parts {
    expect bars.any(bar => bar.starts_with("{part}s: {model.skips[i]} skip"))
  }
}

fn play(steps: [Step]) {
  tab = start_wash()
  var model = model_of(tab)
  for step in steps {
    take_step(tab, edit model, step)
    expect_agreement(tab, model)
  }
}

test "the page agrees with a plain model of the rules" (steps: Steps) {
  set_time_limit(10m)
  play(steps)
}

test "the page agrees with the model when a hint comes with a sock in hand, and after the find" {
  play([
    :tap_any(0), :tap_any(1), :tap_any(2), :hint, :escape, :tap_first_of_pair, :hint, :hint, :pause,
    :tap_any(3), :escape, :tap_second_of_pair, :tap_first_of_pair, :hint, :pause, :tap_any(4),
    :go_on, :think, :tap_any(0), :tap_any(1),
  ])
}

// The state of the page, and all that the player can do to it.
import random { Rng }
import storage
import ./history { History, read_history }
import ./news { News }
import ./presses
import ./sock { Feature }
import ./sound
import ./wash { Wash }

pub type Stage = welcome | playing | paused | reporting

pub var stage = Stage.welcome

// This is none just while the stage is :welcome.
pub var wash: Wash? = none

pub var news = News.dealt
pub var is_new_best = false

live saved = storage.slot("history", History {}, from_text: read_history)
pub live history = @saved.value

var clock_read_at = Clock.monotonic()

live is_searching = @stage == :playing and @wash is some(wash) and not wash.hunt.is_solved

task run_clock {
  run while @is_searching

  loop {
    await sleep(100ms)
    read_clock()
  }
}

task pause_when_hidden {
  loop {
    await Window.wait_for(["visibilitychange"])
    if not Window.is_visible() { pause() }
  }
}

// Charges the time since the clock was last read to the heap that's being searched.
fn read_clock() {
  now = Clock.monotonic()
  if @is_searching and edit @wash is some(wash) { wash.spend(now - @clock_read_at) }
  @clock_read_at = now
}

// Starts a practice of this feature, or else an ordinary wash.
pub fn start(practicing: Feature? = none) {
  var rng = new_rng()
  begin(match practicing {
    some(feature) => Wash.practice(feature, heap_aspect(), edit rng)
    none => Wash(@history.last_heap_skips, heap_aspect(), edit rng)
  })
}

pub fn start_over() {
  current = @wash else return
  start(practicing: current.practicing)
}

pub fn stop_practicing() {
  @wash = none
  @stage = :welcome
}

pub fn deal_next_heap() {
  current = @wash else return
  var rng = new_rng()
  if current.with_next_heap(heap_aspect(), edit rng) is some(next) { begin(next) }
}

// The time that it took to deal isn't the player's.
fn begin(take dealt: Wash) {
  @wash = dealt
  @stage = :playing
  @news = :dealt
  @clock_read_at = Clock.monotonic()
  presses.note_new_buttons()
}

pub fn pause() {
  read_clock()
  if @is_searching { @stage = :paused }
}

pub fn resume() {
  read_clock()
  @stage = :playing
  presses.note_new_buttons()
}

pub fn show_report() {
  @stage = :reporting
  presses.note_new_buttons()
}

fn new_rng() -> Rng { random.new(Random.below(1 << 48)) }

// About how wide the space for the heap is, over its height. The puppet is beside the heap in a
// wide window, and below it in a tall one.
fn heap_aspect() -> F64 {
  (width, height) = Window.size()
  shape = F64(width) / F64(max(height, 1))
  (if width > height { shape * 0.92 } else { shape * 1.42 }).clamp(0.5, 2.2)
}

pub fn tap(at: Int) {
  read_clock()
  edit current = @wash else return
  outcome = current.tap(at) else return
  announce(:tapped(outcome))
  if outcome is :false_match(_) | :found { remember() }
}

fn announce(latest: News) {
  @news = latest
  sound.play(latest)
}

fn remember() {
  current = @wash else return
  @is_new_best = @saved.change(it => it.record(current))
}

pub fn put_down() {
  if @wash?.hunt.held is some(at) { tap(at) }
}

pub fn take_hint() {
  edit current = @wash else return
  feature = current.take_hint() else return
  announce(:hinted(feature))
  presses.note_new_buttons()
}

// Short tunes, which can be turned off.
import browser
import storage
import ./news { News }

// The notes are in semitones above middle C.
fn notes_of(news: News) -> List<Int> {
  match news {
    :dealt => []
    :tapped(:picked_up) => [12]
    :tapped(:put_down) => [7]
    :tapped(:false_match(_)) => [-5, -8]
    :hinted(_) => [16, 21]
    :tapped(:found) => [12, 16, 19, 24]
  }
}

const middle_c = 261.63
const seconds_per_note = 0.09

live muted = storage.slot("muted", false)
pub live is_on = not @muted.value

// A browser allows sound only after a click or a key press, so this is made for the first tune.
var audio: AudioContext? = none

pub fn toggle() {
  @muted.set(@is_on)
  play(:tapped(:picked_up))
}

pub fn play(news: News) {
  if not @is_on or not window.supports("AudioContext") { return }
  if @audio is none { @audio = AudioContext() }
  context = @audio else return
  for i, note in notes_of(news) {
    pluck(context, note, context.current_time + seconds_per_note * F64(i))
  }
}

fn pluck(context: AudioContext, note: Int, start: F64) {
  tone = OscillatorNode(context, frequency: middle_c * (F64(note) / 12.0).exp2(), type: :triangle)
  volume = GainNode(context)
  volume.gain.set_value_at_time(0.14, start)
  volume.gain.exponential_ramp_to_value_at_time(0.001, start + 0.3)
  tone.connect(volume)
  volume.connect(context.destination)
  tone.start(start)
  tone.stop(start + 0.3)
}

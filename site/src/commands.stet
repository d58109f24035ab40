// The keys that work wherever the focus is.
import widgets/shortcuts
import ./game
import ./heap_view
import ./presses
import ./sound
import ./steering { direction_of, next_sock }

pub type Command = put_down | hint | pause | sound

pub const all: List<shortcuts.Command<Command>> = [
  shortcuts.Command { id: Command.put_down, label: "Put the sock down", keys: "escape" },
  shortcuts.Command { id: Command.hint, label: "Ask for a hint", keys: "h" },
  shortcuts.Command { id: Command.pause, label: "Pause", keys: "p" },
  shortcuts.Command { id: Command.sound, label: "Turn sound on or off", keys: "m" },
]

var listener = shortcuts.Listener()

pub fn press(event: KeyEvent) {
  if game.stage is :paused | :reporting { return }
  steer(event)

  // A key that's held down mustn't spend both hints, or press the button that a find has focused.
  if event.repeat {
    if event.key == " " { event.prevent_default() }
    return
  }

  command = @listener.press(event, all) else return
  match command {
    :put_down => game.put_down()
    :hint => if presses.key_counts(event) { game.take_hint() }
    :pause => game.pause()
    :sound => sound.toggle()
  }
}

// An arrow goes to a sock for as long as the heap is being searched, and repeats if it's held down.
// With Alt, Ctrl or Command it's the browser's, where Alt+Left goes Back.
fn steer(event: KeyEvent) {
  if event.alt or event.ctrl or event.meta { return }
  direction = direction_of(event.key) else return
  wash = game.wash else return
  at = next_sock(wash, heap_view.focused_sock(), direction) else return
  event.prevent_default()
  heap_view.focus_sock(at)
}

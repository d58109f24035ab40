// The keyboard's shortcuts.
import widgets/shortcuts
import ./game
import ./sound

pub type Command = put_down | hint | pause | sound

pub const all: List<shortcuts.Command<Command>> = [
  shortcuts.Command { id: Command.put_down, label: "Put the sock down", keys: "escape" },
  shortcuts.Command { id: Command.hint, label: "Ask for a hint", keys: "h" },
  shortcuts.Command { id: Command.pause, label: "Pause", keys: "p" },
  shortcuts.Command { id: Command.sound, label: "Turn sound on or off", keys: "m" },
]

var listener = shortcuts.Listener()

pub fn press(event: KeyEvent) {
  if game.stage != :playing { return }

  // A key that's held down mustn't spend both hints, or press the button that a find has focused.
  if event.repeat {
    if event.key == " " { event.prevent_default() }
    return
  }

  command = @listener.press(event, all) else return
  match command {
    :put_down => game.put_down()
    :hint => game.take_hint()
    :pause => game.pause()
    :sound => sound.toggle()
  }
}

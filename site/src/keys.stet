// The keyboard.
import widgets/shortcuts { Command, Listener }
import ./game

type Shortcut = pause | mute

const commands = [
  Command { id: Shortcut.pause, label: "Pause", keys: "p" },
  Command { id: Shortcut.mute, label: "Mute", keys: "m" },
]

var listener = Listener()

// Throughout a show, paused or not, Space is the bleep button, whichever control has the focus. It
// isn't among the commands, since it matters how long it's held.
pub fn key_down(event: KeyEvent) {
  if event.key == " " and game.is_in_booth {
    event.prevent_default()
    if not event.repeat { game.hold_button(:space) }
  } else if not event.repeat and @listener.press(event, commands) is some(shortcut) {
    match shortcut {
      :pause => game.toggle_pause()
      :mute => game.toggle_mute()
    }
  }
}

pub fn key_up(event: KeyEvent) {
  if event.key == " " and game.is_held_by(:space) {
    event.prevent_default()
    game.release_button(:space)
  }
}

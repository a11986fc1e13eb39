// What each key does.
import widgets/shortcuts

pub type Control = left | right | up | down | wave | grip

// Keys go by where they are, so that WASD is the same shape on any keyboard.
pub table control_for(code: Str) -> Control? {
  "ArrowLeft" or "KeyA"       => :left
  "ArrowRight" or "KeyD"      => :right
  "ArrowUp" or "KeyW"         => :up
  "ArrowDown" or "KeyS"       => :down
  "Space"                     => :wave
  "ShiftLeft" or "ShiftRight" => :grip
  else                        => none
}

pub type Shortcut = eat | pause | mute

const commands = [
  shortcuts.Command { id: Shortcut.eat, label: "Eat", keys: "e" },
  shortcuts.Command { id: Shortcut.pause, label: "Pause", keys: "p" },
  shortcuts.Command { id: Shortcut.pause, label: "Pause", keys: "escape" },
  shortcuts.Command { id: Shortcut.mute, label: "Mute", keys: "m" },
]

// A shortcut goes by the letter that a key types. Some keyboards lack that letter, or have it on a
// key that steers, so the key in its QWERTY place works too.
pub fn shortcut_for(event: KeyEvent) -> Shortcut? {
  if control_for(event.code) is not none { return none }
  shortcut = typing(event.key, event) else try typing(try event.code.strip_prefix("Key"), event)

  // A repeat does nothing, but the listener has to hear it, or a held Escape would close a dialog.
  if event.repeat { none } else { shortcut }
}

// Shift is for gripping, so it isn't part of any shortcut. Nor is any a sequence, so the listener
// has nothing to remember between presses.
fn typing(key: Str, event: KeyEvent) -> Shortcut? {
  var listener = shortcuts.Listener()
  listener.press(KeyEvent { ..event, key, shift: false }, commands)
}

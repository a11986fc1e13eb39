// What each key does.
import widgets/shortcuts
import ./rules/water { Strain }

pub type Control = left | right | up | down | wave | grip

// Keys go by where they are, so that WASD is the same shape on any keyboard.
pub table control_for(code: Str) -> Control? {
  "ArrowLeft" or "KeyA"       => :left
  "ArrowRight" or "KeyD"      => :right
  "ArrowUp" or "KeyW"         => :up
  "ArrowDown" or "KeyS"       => :down
  "Space"                     => :wave
  "ShiftLeft" or "ShiftRight" => :grip
  else                        => none
}

// Whether the key at `code` counts as let go once `lifted` has come up. Windows reports only the
// last of two Shifts, and a Mac reports no other key that comes up while Command is down.
pub fn lets_go(lifted: KeyEvent, code: Str) -> Bool {
  code == lifted.code
    or if control_for(code) == :grip { not lifted.shift } else { lifted.key == "Meta" }
}

pub type Shortcut = eat | pause | mute | spare(Strain)

// The key that spares a color.
pub fn digit_for(strain: Strain) -> Int { Int(strain) + 1 }

const commands = [
  shortcuts.Command { id: Shortcut.eat, label: "Eat", keys: "e" },
  shortcuts.Command { id: Shortcut.pause, label: "Pause", keys: "p" },
  shortcuts.Command { id: Shortcut.pause, label: "Pause", keys: "escape" },
  shortcuts.Command { id: Shortcut.mute, label: "Mute", keys: "m" },
]

// A shortcut goes by the letter that a key types. Some keyboards lack that letter, or have it on a
// key that steers, so the key in its QWERTY place works too.
pub fn shortcut_for(event: KeyEvent) -> Shortcut? {
  if control_for(event.code) is not none { return none }

  // The digits go by their places alone, since with Shift, or in France, they type something else.
  if Strain.all.first_where(strain => event.code == "Digit{digit_for(strain)}") is some(strain) {
    return if event.ctrl or event.meta or event.alt { none } else { :spare(strain) }
  }

  typing(event.key, event) else typing(try event.code.strip_prefix("Key"), event)
}

// Shift is for gripping, so it isn't part of any shortcut. Nor is any a sequence, so the listener
// has nothing to remember between presses.
fn typing(key: Str, event: KeyEvent) -> Shortcut? {
  var listener = shortcuts.Listener()
  listener.press(KeyEvent { ..event, key, shift: false }, commands)
}

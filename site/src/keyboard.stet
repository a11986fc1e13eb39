// Hears the keys, and does what each is for. A key either holds a control, or is a shortcut.
import browser
import widgets/shortcuts
import ./chimes
import ./controls { Control }
import ./game
import ./rules/water { Strain }

// These listen at the window and before anything else, since a dialog keeps keys to itself, and a
// tooltip takes Escape.
pub fn listen() {
  window.on_keydown(event => hear(event, key => key_down(key)), capture: true)
  window.on_keyup(event => hear(event, key => key_up(key)), capture: true)
}

// `takes` returns whether the key is the game's alone, so that the browser mustn't act on it.
fn hear(event: KeyboardEvent, takes: fn(KeyEvent) -> Bool) {
  // Stet may send a copy of a press on to the dialog, and that mustn't count as a second.
  if not event.is_trusted { return }
  key = KeyEvent {
    key: event.key,
    code: event.code,
    shift: event.shift_key,
    ctrl: event.ctrl_key,
    alt: event.alt_key,
    meta: event.meta_key,
    repeat: event.repeat,
  }

  if takes(key) { event.prevent_default() }
}

fn key_down(event: KeyEvent) -> Bool {
  is_paused = game.phase == :paused
  if not (game.is_playing or is_paused) { return false }
  shortcut = shortcut_for(event) else return hold_control(event, is_paused)

  // A repeat does nothing, but left to the browser, a held Escape would close the dialog.
  if event.repeat { return true }
  match shortcut {
    :eat => game.eat()
    :pause => if is_paused { game.go_on() } else { game.pause() }
    :mute => if not is_paused { chimes.toggle() }
    :spare(strain) => game.spare(strain)
  }

  true
}

fn hold_control(event: KeyEvent, is_paused: Bool) -> Bool {
  control = control_for(event.code) else return false
  if event.ctrl or event.meta or event.alt { return false }

  // In a pause the arrows still scroll, and a new Space presses a button. A held one mustn't.
  if is_paused and control == :wave { return controls.is_key_held(event.code) }
  controls.hold_key(event.code, control)
  not is_paused
}

// Left to the browser, letting go of a held Space would press the button that has the focus.
fn key_up(event: KeyEvent) -> Bool {
  was_held = controls.is_key_held(event.code)
  controls.release_keys(code => lets_go(event, code))
  was_held
}

// Keys go by where they are, so that WASD is the same shape on any keyboard.
table control_for(code: Str) -> Control? {
  "ArrowLeft" or "KeyA"       => :left
  "ArrowRight" or "KeyD"      => :right
  "ArrowUp" or "KeyW"         => :up
  "ArrowDown" or "KeyS"       => :down
  "Space"                     => :wave
  "ShiftLeft" or "ShiftRight" => :grip
  else                        => none
}

// Whether the key at `code` counts as let go once `lifted` has come up. Windows reports only the
// last of two Shifts, and a Mac reports no other key that comes up while Command is down.
fn lets_go(lifted: KeyEvent, code: Str) -> Bool {
  code == lifted.code
    or if control_for(code) == :grip { not lifted.shift } else { lifted.key == "Meta" }
}

type Shortcut = eat | pause | mute | spare(Strain)

// The key that spares a color.
pub fn digit_for(strain: Strain) -> Int { Int(strain) + 1 }

const commands = [
  shortcuts.Command { id: Shortcut.eat, label: "Eat", keys: "e" },
  shortcuts.Command { id: Shortcut.pause, label: "Pause", keys: "p" },
  shortcuts.Command { id: Shortcut.pause, label: "Pause", keys: "escape" },
  shortcuts.Command { id: Shortcut.mute, label: "Mute", keys: "m" },
]

// A shortcut goes by the letter that a key types. Some keyboards lack that letter, or have it on a
// key that steers, so the key in its QWERTY place works too.
fn shortcut_for(event: KeyEvent) -> Shortcut? {
  if control_for(event.code) is not none { return none }

  // The digits go by their places alone, since with Shift, or in France, they type something else.
  if Strain.all.first_where(strain => event.code == "Digit{digit_for(strain)}") is some(strain) {
    return if event.ctrl or event.meta or event.alt { none } else { :spare(strain) }
  }

  typing(event.key, event) else typing(try event.code.strip_prefix("Key"), event)
}

// Shift is for gripping, so it isn't part of any shortcut. Nor is any a sequence, so the listener
// has nothing to remember between presses.
fn typing(key: Str, event: KeyEvent) -> Shortcut? {
  var listener = shortcuts.Listener()
  listener.press(KeyEvent { ..event, key, shift: false }, commands)
}

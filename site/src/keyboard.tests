fn pressing(code: Str, key: Str) -> Shortcut? { shortcut_for(KeyEvent { code, key }) }

test "E eats, P and Escape pause, and M mutes" {
  expect pressing("KeyE", "e") == :eat and pressing("KeyM", "m") == :mute
  expect pressing("KeyP", "p") == :pause and pressing("Escape", "Escape") == :pause
  expect pressing("KeyQ", "q") is none
}

test "on Dvorak, stepping right doesn't eat" { expect pressing("KeyD", "e") is none }

test "on a Russian keyboard, the E key eats" { expect pressing("KeyE", "у") == :eat }

// What the three rows of letters type, from left to right.
const qwerty = "qwertyuiopasdfghjkl;zxcvbnm"

const layouts = [
  qwerty,
  "azertyuiopqsdfghjklmwxcvbn,",  // French
  "',.pyfgcrlaoeuidhtns;qjkxbm",  // Dvorak
  "qwfpgjluy;arstdhneiozxcvbkm",  // Colemak
  "bépoè^vdljauie,ctsrnàyx.k'q",  // BÉPO
  "fgğıodrnhpuieaütkmlyjövcçzs",  // Turkish F
  "йцукенгшщзфывапролджячсмить",  // Russian
  ";ςερτυθιοπασδφγηξκλ´ζχψωβνμ",  // Greek
]

fn keys_of(layout: Str) -> List<KeyEvent> {
  var keys = List<KeyEvent>()
  for typed in layout.chars {
    place = qwerty[keys.size..keys.size + 1].upper_ascii()
    keys.push(KeyEvent {
      code: if place == ";" { "Semicolon" } else { "Key{place}" },
      key: "{typed}",
    })
  }

  keys
}

test "a key that steers never eats, pauses or mutes, whatever it types" {
  for key in keys_of(qwerty).filter(key => control_for(key.code) is not none) {
    for typed in layouts.join("").chars { expect pressing(key.code, "{typed}") is none }
  }
}

test "on any keyboard, each shortcut has a key, and its own letter works unless that steers" {
  spare = keys_of(layouts[each(0..layouts.size)]).filter(key => control_for(key.code) is none)
  for (letter, shortcut) in [("e", Shortcut.eat), ("p", :pause), ("m", :mute)] {
    expect spare.any(key => shortcut_for(key) == shortcut)
    expect spare.all(key => key.key != letter or shortcut_for(key) == shortcut)
  }
}

test "neither Shift, which grips, nor Caps Lock changes what a key does" {
  escape = KeyEvent { code: "Escape", key: "Escape" }
  expect shortcut_for(KeyEvent { ..escape, shift: true }) == shortcut_for(escape)
  for key in layouts.flat_map(layout => keys_of(layout)) {
    capital = KeyEvent { ..key, key: key.key.upper_ascii() }
    expect shortcut_for(capital) == shortcut_for(key)
    expect shortcut_for(KeyEvent { ..capital, shift: true }) == shortcut_for(key)
  }
}

test "a key that comes up lets go of itself, and of any that may have come up unreported" {
  held = ["KeyW", "Space", "ShiftLeft", "ShiftRight"]
  for (lifted, left) in [
    (KeyEvent { code: "KeyW", key: "W", shift: true }, "Space ShiftLeft ShiftRight"),
    (KeyEvent { code: "ShiftLeft", key: "Shift", shift: true }, "KeyW Space ShiftRight"),
    (KeyEvent { code: "ShiftLeft", key: "Shift" }, "KeyW Space"),
    (KeyEvent { code: "MetaLeft", key: "Meta", shift: true }, "ShiftLeft ShiftRight"),
  ] {
    expect held.filter(code => not lets_go(lifted, code)).join(" ") == left
  }
}

test "the keys in the places of 1 to 6 spare the six colors, whatever they type" {
  colors = [Strain.seafoam, :brimstone, :blush, :rust, :lagoon, :orchid]
  for row in ["123456", "!@#$%^", "&é\"'(-", "+ěščřž"] {
    for i, typed in row.chars.list() {
      key = KeyEvent { code: "Digit{i + 1}", key: "{typed}" }
      expect shortcut_for(key) == :spare(colors[i])
      expect shortcut_for(KeyEvent { ..key, shift: true }) == :spare(colors[i])
      expect shortcut_for(KeyEvent { ..key, ctrl: true }) is none
      expect shortcut_for(KeyEvent { ..key, alt: true }) is none
      expect shortcut_for(KeyEvent { ..key, meta: true }) is none
    }
  }

  for (code, key) in [("Digit0", "0"), ("Digit7", "7"), ("Digit8", "1"), ("Numpad1", "1")] {
    expect pressing(code, key) is none
  }
}

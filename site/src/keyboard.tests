// What each key does. The keys that are held down are in controls.tests.
import test_tabs { css, role, wait }
import ./playing { lit, meters, nothing_spared, settings, shrink, slow_tab, start_climbing }

// ---- On every keyboard

fn pressing(code: Str, key: Str) -> Shortcut? { shortcut_for(KeyEvent { code, key }) }

test "E eats, P and Escape pause, and M mutes" {
  expect pressing("KeyE", "e") == :eat and pressing("KeyM", "m") == :mute
  expect pressing("KeyP", "p") == :pause and pressing("Escape", "Escape") == :pause
  expect pressing("KeyQ", "q") is none
}

test "on Dvorak, stepping right doesn't eat" { expect pressing("KeyD", "e") is none }

test "on a Russian keyboard, the E key eats" { expect pressing("KeyE", "у") == :eat }

// What the three rows of letters type, from left to right.
const qwerty = "qwertyuiopasdfghjkl;zxcvbnm"

const layouts = [
  qwerty,
  "azertyuiopqsdfghjklmwxcvbn,",  // French
  "',.pyfgcrlaoeuidhtns;qjkxbm",  // Dvorak
  "qwfpgjluy;arstdhneiozxcvbkm",  // Colemak
  "bépoè^vdljauie,ctsrnàyx.k'q",  // BÉPO
  "fgğıodrnhpuieaütkmlyjövcçzs",  // Turkish F
  "йцукенгшщзфывапролджячсмить",  // Russian
  ";ςερτυθιοπασδφγηξκλ´ζχψωβνμ",  // Greek
]

fn keys_of(layout: Str) -> List<KeyEvent> {
  var keys = List<KeyEvent>()
  for typed in layout.chars {
    place = qwerty[keys.size..keys.size + 1].upper_ascii()
    keys.push(KeyEvent {
      code: if place == ";" { "Semicolon" } else { "Key{place}" },
      key: "{typed}",
    })
  }

  keys
}

test "a key that steers never eats, pauses or mutes, whatever it types" {
  for key in keys_of(qwerty).filter(key => control_for(key.code) is not none) {
    for typed in layouts.join("").chars { expect pressing(key.code, "{typed}") is none }
  }
}

test "on any keyboard, each shortcut has a key, and its own letter works unless that steers" {
  spare = keys_of(layouts[each(0..layouts.size)]).filter(key => control_for(key.code) is none)
  for (letter, shortcut) in [("e", Shortcut.eat), ("p", :pause), ("m", :mute)] {
    expect spare.any(key => shortcut_for(key) == shortcut)
    expect spare.all(key => key.key != letter or shortcut_for(key) == shortcut)
  }
}

test "neither Shift, which grips, nor Caps Lock changes what a key does" {
  escape = KeyEvent { code: "Escape", key: "Escape" }
  expect shortcut_for(KeyEvent { ..escape, shift: true }) == shortcut_for(escape)
  for key in layouts.flat_map(layout => keys_of(layout)) {
    capital = KeyEvent { ..key, key: key.key.upper_ascii() }
    expect shortcut_for(capital) == shortcut_for(key)
    expect shortcut_for(KeyEvent { ..capital, shift: true }) == shortcut_for(key)
  }
}

test "a key that comes up lets go of itself, and of any that may have come up unreported" {
  held = ["KeyW", "Space", "ShiftLeft", "ShiftRight"]
  for (lifted, left) in [
    (KeyEvent { code: "KeyW", key: "W", shift: true }, "Space ShiftLeft ShiftRight"),
    (KeyEvent { code: "ShiftLeft", key: "Shift", shift: true }, "KeyW Space ShiftRight"),
    (KeyEvent { code: "ShiftLeft", key: "Shift" }, "KeyW Space"),
    (KeyEvent { code: "MetaLeft", key: "Meta", shift: true }, "ShiftLeft ShiftRight"),
  ] {
    expect held.filter(code => not lets_go(lifted, code)).join(" ") == left
  }
}

test "the keys in the places of 1 to 6 spare the six colors, whatever they type" {
  colors = [Strain.seafoam, :brimstone, :blush, :rust, :lagoon, :orchid]
  for row in ["123456", "!@#$%^", "&é\"'(-", "+ěščřž"] {
    for i, typed in row.chars.list() {
      key = KeyEvent { code: "Digit{i + 1}", key: "{typed}" }
      expect shortcut_for(key) == :spare(colors[i])
      expect shortcut_for(KeyEvent { ..key, shift: true }) == :spare(colors[i])
      expect shortcut_for(KeyEvent { ..key, ctrl: true }) is none
      expect shortcut_for(KeyEvent { ..key, alt: true }) is none
      expect shortcut_for(KeyEvent { ..key, meta: true }) is none
    }
  }

  for (code, key) in [("Digit0", "0"), ("Digit7", "7"), ("Digit8", "1"), ("Numpad1", "1")] {
    expect pressing(code, key) is none
  }
}

// ---- On the page

test "the same key pauses and goes on, and a key that's let go meanwhile doesn't stick"
    with test_tabs {
  set_time_limit(120s)
  tab = start_climbing()
  key = each("p", "escape")
  tab.key_down("up")
  wait(1s)
  tab.press(key)
  expect tab.is_visible("Paused")
  tab.key_up("up")
  tab.press(key)
  wait(1s)
  expect not tab.is_visible("Paused") and meters(tab) == 0.4
}

test "no shortcut works on the title's card, and M doesn't work in a pause" with test_tabs {
  tab = slow_tab()
  tab.visit("/?chimney=1")
  for key in ["m", "p", "e", "2"] { tab.press(key) }
  tab.click("Start climbing")
  expect not tab.is_visible("Paused") and tab.is_visible("Mute") and settings(tab) == nothing_spared
  for key in ["p", "m", "p"] { tab.press(key) }
  expect not tab.is_visible("Paused") and tab.is_visible("Mute")
  tab.press("m")
  expect tab.is_visible("Unmute")
}

test "P pauses while the crab is gripping" with test_tabs {
  tab = start_climbing()
  tab.key_down("shift")
  tab.press("p")
  expect tab.is_visible("Paused")
}

test "holding Escape a little too long doesn't end the pause" with test_tabs {
  tab = start_climbing()
  tab.key_down("escape")
  tab.key_repeat("escape")
  expect tab.is_visible("Paused")
}

test "P goes on after a click on the pause's text" with test_tabs {
  tab = start_climbing()
  tab.press("p")
  tab.click(css("dialog h2"))
  tab.press("p")
  expect not tab.is_visible("Paused")
}

test "each press of a pause key counts once, however long it's held and wherever the focus is"
    with test_tabs {
  set_time_limit(120s)
  tab = start_climbing()
  shrink(tab)
  key = each("p", "escape")
  for is_gripping in [false, true] {
    if is_gripping { tab.key_down("shift") }
    for place in ["Keep climbing", "Start over", css("dialog")] {
      for is_paused in [true, false] {
        tab.key_down(key)
        for _ in 0..3 {
          expect tab.is_visible("Paused") == is_paused
          tab.key_repeat(key)
        }

        tab.key_up(key)
        if is_paused { tab.focus(place) }
        tab.press("ctrl+p")  // This is the browser's.
        expect tab.is_visible("Paused") == is_paused
      }
    }
  }
}

test "Escape pauses while Pause's tooltip is up" with test_tabs {
  set_time_limit(120s)
  tab = start_climbing()
  tab.hover("Pause")
  wait(500ms)
  expect tab.is_visible(role(:tooltip))
  tab.press("escape")
  expect tab.is_visible("Paused")
}

test "each shortcut works at its first press, whichever tooltip is up and whatever brought it up"
    with test_tabs {
  set_time_limit(4m)
  tab = start_climbing()
  tab.resize(400, 600)
  tab.set_frame_rate(1)
  is_pointed_at = each(true, false)
  for button in [css(".tools button:first-child"), css(".tools button:last-child")] {
    for (key, result) in [("escape", "Paused"), ("p", "Paused"), ("m", "Unmute")] {
      tab.click(css("canvas"))
      if is_pointed_at {
        tab.hover(button)
      } else {
        while not tab.is_focused(button) { tab.press("tab") }
      }

      wait(500ms)
      expect tab.is_visible(role(:tooltip))
      tab.press(key)
      expect (key, tab.is_visible(result)) == (key, true)
      wait(500ms)
      tab.press(key)
      expect (key, tab.is_visible(result)) == (key, false)
    }
  }
}

test "Space presses the pause's buttons" with test_tabs {
  set_time_limit(120s)
  tab = start_climbing()
  tab.press("p")
  tab.press("space")
  expect not tab.is_visible("Paused") and lit(tab) == []
}

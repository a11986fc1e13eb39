fn pressing(code: Str, key: Str) -> Shortcut? { shortcut_for(KeyEvent { code, key }) }

test "E eats, P and Escape pause, and M mutes" {
  expect pressing("KeyE", "e") == :eat and pressing("KeyM", "m") == :mute
  expect pressing("KeyP", "p") == :pause and pressing("Escape", "Escape") == :pause
  expect pressing("KeyQ", "q") is none
}

test "on Dvorak, stepping right doesn't eat" { expect pressing("KeyD", "e") is none }

test "on a Russian keyboard, the E key eats" { expect pressing("KeyE", "у") == :eat }

// What's held down, by keys, fingers or the mouse, and what lets go of it.
import random
import test_tabs { BrowserTab, css, wait }
import ./playing {
  balance, energy, hold, lit, meters, portions, shell_x, start_climbing, start_on_first_ledge,
  start_on_phone, tap_with,
}

with test_tabs

test "the crab sidesteps while a key is held, and stops when it's let go" {
  set_time_limit(120s)
  tab = start_climbing()
  wait(2s)  // The camera is still gliding in from the title.
  before = shell_x(tab)
  hold(tab, [each("right", "d")], 1s)
  wait(1s)
  expect (shell_x(tab) - before).is_near(142.0, 10.0)
}

test "opposite keys cancel, and letting go of one of two keys for a direction doesn't stop it" {
  set_time_limit(120s)
  tab = start_climbing()
  wait(2s)  // The camera is still gliding in from the title.
  before = shell_x(tab)
  hold(tab, ["left", "right"], 1s)
  expect shell_x(tab) == before
  tab.key_down("d")
  tab.press("right")
  wait(1s)
  expect shell_x(tab) > before + 100.0
}

test "each key of WASD does what its arrow does" {
  set_time_limit(120s)
  tab = start_climbing()
  for (letter, arrow) in [("w", "up"), ("a", "left"), ("s", "down"), ("d", "right")] {
    for key in [letter, arrow] {
      tab.key_down(key)
      expect tab.count(css(".held")) == 1 and tab.count(css(".{arrow}.held")) == 1
      tab.key_up(key)
    }
  }

  hold(tab, ["w"], 1500ms)
  hold(tab, ["s"], 500ms)
  expect meters(tab) == 0.4
}

test "a phone's player can climb, wave, grip and eat, with several fingers at once" {
  set_time_limit(120s)
  tab = start_on_phone()
  expect tab.is_disabled("Eat")
  tab.finger_down(css(".stick"), 60.0, 15.0)
  wait(2500ms)
  tab.finger_move(css(".stick"), 15.0, 60.0)
  wait(250ms)
  tab.finger_up()
  expect meters(tab) == 1.0

  tab.finger_down("Wave", 30.0, 30.0)
  tab.finger_down("Grip", 30.0, 30.0, finger: 2)
  wait(8s)
  (grown, before) = (portions(tab), energy(tab))
  expect balance(tab) == 100.0 and tab.texts("Eat") == ["Eat 8"]
  tab.finger_down("Eat", 30.0, 30.0, finger: 3)
  tab.finger_up(finger: 3)
  expect (portions(tab), energy(tab)) == (grown - 8.0, before + 8.0)

  tab.finger_up(finger: 2)
  expect tab.texts(css("button.held")) == ["Wave"]
}

test "a touch that's interrupted lets go of everything" {
  tab = start_on_phone()
  tab.finger_down(css(".stick"), 95.0, 25.0)
  tab.finger_down(css("canvas"), 100.0, 300.0, finger: 2)
  expect tab.count(css(".held")) == 3 and tab.count(css(".up.held, .right.held")) == 2
  tab.cancel_touch()
  expect tab.count(css(".held")) == 0
}

// Something that a player can hold down, and the control that it lights.
table Holdable | lights: Str {
  left         | "left"
  up           | "up"
  space        | "Wave"
  shift        | "Grip"
  stick        | "right"
  water        | "Wave"
  grip_button  | "Grip"
}

fn Holdable.is_key(self) -> Bool { self is :left | :up | :space | :shift }

fn Holdable.start(self, tab: BrowserTab) {
  match self {
    :stick => tab.finger_down(css(".stick"), 100.0, 60.0, finger: Int(self))
    :water => tab.finger_down(css("canvas"), 200.0, 250.0, finger: Int(self))
    :grip_button => tab.finger_down("Grip", 30.0, 30.0, finger: Int(self))
    else => tab.key_down(@name)
  }
}

fn Holdable.end(self, tab: BrowserTab) {
  if @is_key() { tab.key_up(@name) } else { tab.finger_up(finger: Int(self)) }
}

// `way` is a key, or "finger" for the buttons.
fn pause_or_go_on(tab: BrowserTab, way: Str, is_paused: Bool) {
  if way != "finger" { return tab.press(way) }
  if is_paused { wait(500ms) }  // Any sooner, and the page would drop this as a double press.
  tap_with(tab, 10, if is_paused { "Keep climbing" } else { "Pause" })
}

test "whatever is pressed, let go or paused, and in any order, just what's held counts" {
  set_time_limit(4m)
  tab = start_climbing()
  tab.resize(400, 600)
  tab.set_frame_rate(1)
  var rng = random.new(each(1, 2)), held = List<Holdable>(), is_paused = false
  for step in 0..150 {
    chosen = Holdable.all[rng.below(Holdable.all.size)]
    match rng.below(20) {
      0 => {
        tab.hide()
        tab.show()
        expect lit(tab) == []
        for lost in held { lost.end(tab) }
        (held, is_paused) = ([], true)
      }
      1..=6 => {
        pause_or_go_on(tab, ["p", "escape", "finger"][rng.below(3)], is_paused)
        is_paused = not is_paused
      }
      7..=9 => for key in held.filter(it => it.is_key()) { tab.key_repeat(key.name) }
      else => if held.has(chosen) {
        chosen.end(tab)
        held.retain(other => other != chosen)
      } else if not is_paused or chosen is :left | :up | :shift {
        // In a pause, a new Space or finger is for the dialog.
        chosen.start(tab)
        held.push(chosen)
      }
    }

    wanted =
      ["left", "right", "up", "Wave", "Grip"].filter(name => held.any(it => it.lights == name))
    expect (step, tab.is_visible("Paused"), lit(tab).join(" "))
      == (step, is_paused, wanted.join(" "))
  }
}

test "a crab that grips through a pause stays on its ledge" {
  set_time_limit(120s)
  tab = start_on_first_ledge()
  tab.resize(400, 600)
  grip = each("shift", "shift during the pause", "finger")
  if grip == "shift" { tab.key_down("shift") }
  if grip == "finger" { tab.finger_down("Grip", 30.0, 30.0) }
  tab.press("p")
  if grip == "shift during the pause" { tab.key_down("shift") }
  tab.press("p")
  hold(tab, ["space"], 10s)
  expect (meters(tab), balance(tab), lit(tab)) == (1.0, 100.0, ["Grip"])
}

test "what's let go during a pause or in another tab is no longer held" {
  set_time_limit(120s)
  tab = start_on_first_ledge()
  for key in ["shift", "space"] { tab.key_down(key) }
  tab.press("p")
  tab.key_repeat("space")
  tab.key_up("space")
  expect tab.is_visible("Paused")
  tab.press("p")
  expect lit(tab) == ["Grip"]

  // The page never hears of a Shift that's let go in another tab.
  tab.hide()
  tab.show()
  tab.click("Keep climbing")
  expect lit(tab) == []
}

test "a finger that's held through a pause can go on steering" {
  set_time_limit(120s)
  tab = start_climbing()
  tab.resize(400, 600)
  tab.finger_down(css(".stick"), 100.0, 60.0)
  tab.press("p")
  (stick, dialog) = (tab.bounding_box(css(".stick")), tab.bounding_box(css("dialog")))
  tab.finger_move(css("dialog"), stick.x + 60.0 - dialog.x, stick.y + 15.0 - dialog.y)
  tab.press("p")
  expect lit(tab) == ["up"]
  tab.finger_move(css(".stick"), -5.0, 60.0)
  expect lit(tab) == ["left"]
}

test "a mouse button that's let go during a pause neither sticks nor ends the pause" {
  set_time_limit(120s)
  tab = start_climbing()
  tab.point_at(css("canvas"), 1000.0, 420.0)
  tab.pointer_down()
  tab.press("p")
  expect lit(tab) == ["Wave"]
  tab.pointer_up()
  expect tab.is_visible("Paused")
  tab.press("p")
  expect lit(tab) == []
}

test "the browser's own menu, which hides what's let go, lets go of everything" {
  set_time_limit(120s)
  tab = start_climbing()
  tab.key_down("up")
  tab.right_click(css("canvas"))  // The game opens no menu here.
  tab.press("p")
  expect lit(tab) == ["up"]
  tab.right_click(css("dialog h2"))
  expect lit(tab) == []
}

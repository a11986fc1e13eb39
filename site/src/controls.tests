import random
import test_tabs { BrowserTab, TestColor, css, wait }
import ./playing { hold, lit, meters, shell_x, start_climbing, tap_with }

with test_tabs

test "the crab sidesteps while a key is held, and stops when it's let go" {
  set_time_limit(120s)
  tab = start_climbing()
  wait(2s)  // The camera is still gliding in from the title.
  before = shell_x(tab)
  hold(tab, [each("right", "d")], 1s)
  wait(1s)
  expect (shell_x(tab) - before).is_near(142.0, 10.0)
}

test "opposite keys cancel, and letting go of one of two keys for a direction doesn't stop it" {
  set_time_limit(120s)
  tab = start_climbing()
  wait(2s)  // The camera is still gliding in from the title.
  before = shell_x(tab)
  hold(tab, ["left", "right"], 1s)
  expect shell_x(tab) == before
  tab.key_down("d")
  tab.press("right")
  wait(1s)
  expect shell_x(tab) > before + 100.0
}

test "each key of WASD does what its arrow does" {
  set_time_limit(120s)
  tab = start_climbing()
  for (letter, arrow) in [("w", "up"), ("a", "left"), ("s", "down"), ("d", "right")] {
    for key in [letter, arrow] {
      tab.key_down(key)
      expect tab.count(css(".held")) == 1 and tab.count(css(".{arrow}.held")) == 1
      tab.key_up(key)
    }
  }

  hold(tab, ["w"], 1500ms)
  hold(tab, ["s"], 500ms)
  expect meters(tab) == 0.4
}

// Something that a player can hold down, and the control that it lights.
table Hold    | lights: Str {
  left        | "left"
  up          | "up"
  space       | "Wave"
  shift       | "Grip"
  stick       | "right"
  water       | "Wave"
  grip_button | "Grip"
}

fn Hold.is_key(self) -> Bool { self is :left | :up | :space | :shift }

fn Hold.start(self, tab: BrowserTab) {
  match self {
    :stick => tab.finger_down(css(".stick"), 100.0, 60.0, finger: Int(self))
    :water => tab.finger_down(css("canvas"), 200.0, 250.0, finger: Int(self))
    :grip_button => tab.finger_down("Grip", 30.0, 30.0, finger: Int(self))
    else => tab.key_down(@name)
  }
}

fn Hold.end(self, tab: BrowserTab) {
  if @is_key() { tab.key_up(@name) } else { tab.finger_up(finger: Int(self)) }
}

// `way` is a key, or "finger" for the buttons.
fn pause_or_go_on(tab: BrowserTab, way: Str, is_paused: Bool) {
  if way != "finger" { return tab.press(way) }
  if is_paused { wait(500ms) }  // Any sooner, and the page would drop this as a double press.
  tap_with(tab, 10, if is_paused { "Keep climbing" } else { "Pause" })
}

test "whatever is pressed, let go or paused, and in any order, just what's held counts" {
  set_time_limit(4m)
  tab = start_climbing()
  tab.resize(400, 600)
  tab.set_frame_rate(1)
  var rng = random.new(each(1, 2)), held = List<Hold>(), is_paused = false
  for step in 0..150 {
    chosen = Hold.all[rng.below(Hold.all.size)]
    match rng.below(20) {
      0 => {
        tab.hide()
        tab.show()
        expect lit(tab) == []
        for lost in held { lost.end(tab) }
        (held, is_paused) = ([], true)
      }
      1..=6 => {
        pause_or_go_on(tab, ["p", "escape", "finger"][rng.below(3)], is_paused)
        is_paused = not is_paused
      }
      7..=9 => for key in held.filter(it => it.is_key()) { tab.key_repeat(key.name) }
      else => if held.has(chosen) {
        chosen.end(tab)
        held.retain(other => other != chosen)
      } else if not is_paused or chosen is :left | :up | :shift {
        // In a pause, a new Space or finger is for the dialog.
        chosen.start(tab)
        held.push(chosen)
      }
    }

    wanted =
      ["left", "right", "up", "Wave", "Grip"].filter(name => held.any(it => it.lights == name))
    expect (step, tab.is_visible("Paused"), lit(tab).join(" "))
      == (step, is_paused, wanted.join(" "))
  }
}

// Holds a pointer in the water while the crab climbs, and returns what the gauges and the canvas
// then show. The camera is on the move, and the arms' aim depends on it.
fn climb_and_reach(pause: Duration?) -> (List<Text>, List<TestColor>) {
  tab = start_climbing()
  tab.resize(400, 600)
  tab.point_at(css("canvas"), 100.0, 300.0)
  tab.pointer_down()
  tab.key_down("up")
  for _ in 0..3 {
    wait(1s)
    time = pause else continue
    tab.press("p")
    wait(time)
    tab.press("p")
  }

  wait(250ms)
  row = List.filled_by(40, i => tab.color_at(css("canvas"), 10.0 * F64(i), 300.0))
  shown = (tab.texts(css(".gauges, .arms, .height")), row)
  tab.close()
  shown
}

test "a climb with pauses in it comes out just as one with none" {
  set_time_limit(120s)
  expect climb_and_reach(1s) == climb_and_reach(none)
}

test "a finger that's held through a pause can go on steering" {
  set_time_limit(120s)
  tab = start_climbing()
  tab.resize(400, 600)
  tab.finger_down(css(".stick"), 100.0, 60.0)
  tab.press("p")
  (stick, dialog) = (tab.bounding_box(css(".stick")), tab.bounding_box(css("dialog")))
  tab.finger_move(css("dialog"), stick.x + 60.0 - dialog.x, stick.y + 15.0 - dialog.y)
  tab.press("p")
  expect lit(tab) == ["up"]
  tab.finger_move(css(".stick"), -5.0, 60.0)
  expect lit(tab) == ["left"]
}

test "a mouse button that's let go during a pause neither sticks nor ends the pause" {
  set_time_limit(120s)
  tab = start_climbing()
  tab.point_at(css("canvas"), 1000.0, 420.0)
  tab.pointer_down()
  tab.press("p")
  expect lit(tab) == ["Wave"]
  tab.pointer_up()
  expect tab.is_visible("Paused")
  tab.press("p")
  expect lit(tab) == []
}

test "the browser's own menu, which hides what's let go, lets go of everything" {
  set_time_limit(120s)
  tab = start_climbing()
  tab.key_down("up")
  tab.right_click(css("canvas"))  // The game opens no menu here.
  tab.press("p")
  expect lit(tab) == ["up"]
  tab.right_click(css("dialog h2"))
  expect lit(tab) == []
}

test "Space presses the pause's buttons" {
  set_time_limit(120s)
  tab = start_climbing()
  tab.press("p")
  tab.press("space")
  expect not tab.is_visible("Paused") and lit(tab) == []
}

// What a tap or a click presses. What's held down is in controls.tests, and test/zoom.mjs zooms.
import random
import test_tabs { BoundingBox, BrowserTab, becomes_true, css, wait }
import ./playing {
  chip, climb_to_summit, counts, energy, go_to_first_ledge, hold, lit, meters, nothing_spared,
  open_on_phone, portions, row, run_out_of_steam, settings, start_climbing, start_dancing,
  start_on_first_ledge, start_on_phone, tap_with,
}
import ./rules/water { Strain }

with test_tabs

// A point in one of `boxes`, away from its rounded corners.
fn draw_point(edit rng: random.Rng, boxes: [BoundingBox]) -> (F64, F64) {
  box = boxes[rng.below(boxes.size)]
  (box.x + box.width * (0.2 + 0.6 * rng.float()), box.y + box.height * (0.2 + 0.6 * rng.float()))
}

fn middle_of(tab: BrowserTab, target: Str) -> (F64, F64) {
  box = tab.bounding_box(target)
  (box.x + box.width / 2.0, box.y + box.height / 2.0)
}

// Puts a finger on whatever is at a point of the window.
fn touch(tab: BrowserTab, point: (F64, F64), finger: Int = 1) {
  front = css(if tab.is_visible("Paused") { "dialog" } else { "main" })
  box = tab.bounding_box(front)
  tab.finger_down(front, point.0 - box.x, point.1 - box.y, finger: finger)
}

// Taps a point, with or without another finger down. That one is called off before it can press.
fn tap_at(tab: BrowserTab, point: (F64, F64), is_crowded: Bool) {
  if is_crowded { touch(tab, (160.0, 200.0), finger: 2) }
  touch(tab, point)
  tab.finger_up()
  if is_crowded { tab.cancel_touch() }
}

// ---- A finger presses only what it went down on.

test "lifting the finger that steered until Out of steam leaves that card" {
  set_time_limit(4m)
  tab = start_on_phone()
  tab.finger_down(css(".stick"), 100.0, 30.0)
  expect becomes_true(20s, () => tab.is_visible("Out of steam"))
  tab.finger_up()
  expect tab.is_visible("Out of steam") and tab.address() == "/?chimney=1"
}

test "lifting the finger that steered to the summit leaves the result, and its portrait" {
  set_time_limit(8m)
  tab = start_on_phone()
  _ = climb_to_summit(tab, presses_eat: false, ends_on_stick: true)
  expect tab.texts(css(".total")) == ["194 points"]
  tab.finger_up()
  expect (tab.address(), tab.texts(css(".total"))) == ("/?chimney=1", ["194 points"])
  tab.tap("Save a portrait")
  expect becomes_true(10s, () => tab.downloads().size == 1)

  // A second finger's tap saves one too.
  tab.finger_down(css("canvas"), 50.0, 50.0)
  tap_with(tab, 2, "Save a portrait")
  tab.finger_up()
  expect becomes_true(10s, () => tab.downloads().size == 2)
}

test "a result stays as a finger lifts, whichever of its card's controls has opened under it" {
  set_time_limit(4m)
  (width, height) = each((568, 250), (320, 450))
  tab = start_on_phone(width: width, height: height)
  run_out_of_steam(tab)
  var rng = random.new(1)
  for control in tab.bounding_boxes(css(".story button, .story a")) {
    tab.click("Retry chimney 1")
    for key in ["up", "right"] { tab.key_down(key) }
    wait(17s)
    touch(tab, draw_point(edit rng, [control]))
    expect not tab.is_visible("Out of steam")
    expect becomes_true(5s, () => tab.is_visible("Out of steam"))
    for key in ["up", "right"] { tab.key_up(key) }
    before = tab.screen()
    tab.finger_up()
    expect tab.screen() == before
  }
}

test "a finger that's on a round button when P is pressed spares nothing as it lifts" {
  set_time_limit(120s)
  tab = start_on_phone(width: 568, height: 250)
  tab.finger_down(each("Mute", "Pause"), 20.0, 20.0)
  tab.press("p")
  tab.finger_up()
  expect (tab.is_visible("Paused"), settings(tab)) == (true, nothing_spared)
}

test "a finger that's lifted in a pause doesn't press what has opened under it" {
  set_time_limit(120s)
  tab = start_climbing()
  tab.resize(320, 450)
  (target, x, y) = each(
    (css(".stick"), 90.0, 45.0),
    (css("canvas"), 160.0, 250.0),
    (css(".pad [aria-label=Grip]"), 30.0, 10.0),
    (chip(:blush), 10.0, 20.0),
  )
  tab.finger_down(target, x, y)
  tab.press("p")
  before = settings(tab)
  tab.finger_up()
  expect tab.is_visible("Paused") and settings(tab) == before
}

test "wherever a finger went down, its lift changes nothing once a pause has opened or closed" {
  set_time_limit(4m)
  (width, height) = each((568, 250), (320, 450))
  tab = start_on_phone(width: width, height: height)
  places = tab.bounding_boxes(css("canvas, .stick, button"))
  var rng = random.new(1)
  for _ in 0..40 {
    point = draw_point(edit rng, places)
    touch(tab, point)
    for _ in 0..=rng.below(2) { tab.press("p") }
    before = tab.screen()
    tab.finger_up()
    expect (point, tab.screen()) == (point, before)
  }
}

// ---- A press counts once, wherever other fingers rest.

test "a click or a tap on Eat takes just one mouthful" {
  set_time_limit(120s)
  tab = start_on_first_ledge()
  hold(tab, ["shift", "space"], 10s)
  grown = portions(tab)
  tab.click("Eat")
  expect portions(tab) == grown - 8.0
  tab.tap("Eat")
  expect portions(tab) == grown - 16.0 and grown > 16.0
}

test "a screen reader's click on Eat takes one meal, and a right click takes none" {
  set_time_limit(120s)
  tab = start_dancing()
  tab.press_in("Eat", "enter")
  expect (energy(tab), counts(tab)) == (38.0, "11! 3 0 0 0 0")
  tab.right_click("Eat")
  expect (energy(tab), counts(tab), lit(tab)) == (38.0, "11! 3 0 0 0 0", ["Wave", "Grip"])
}

test "each press of a color in the Arms panel counts once, and starts no wave" {
  set_time_limit(120s)
  tab = start_climbing()
  for strain in Strain.all {
    tab.point_at(chip(strain), 1.0, 20.0)
    tab.pointer_down()
    expect lit(tab) == []
    tab.pointer_up()
  }

  expect settings(tab) == "six six six six six six"
  tab.double_click(chip(:seafoam))
  tab.tap(chip(:blush))
  tab.press_in(chip(:lagoon), "enter")
  expect settings(tab) == "none six all six all six"

  // No menu opens to let go of Up, and Space still waves while a color has the focus.
  tab.key_down("up")
  tab.right_click(chip(:rust))
  tab.key_down("space")
  expect lit(tab) == ["up", "Wave"]
  tab.key_up("space")
  expect settings(tab) == "none six all six all six"
}

test "a third finger spares a color, while two others wave and grip" {
  set_time_limit(4m)
  tab = start_on_phone(width: 375, height: 550)
  go_to_first_ledge(tab)
  tab.finger_down("Grip", 30.0, 30.0)
  tab.finger_down("Wave", 30.0, 30.0, finger: 2)
  wait(10s)
  tap_with(tab, 3, chip(:brimstone))
  expect (settings(tab), lit(tab)) == ("none six none none none none", ["Wave", "Grip"])
  expect counts(tab) == "15! 7! 0 0 0 0"
}

test "each press of a row counts once, whatever other fingers are down, and lets go of nothing" {
  set_time_limit(4m)
  tab = start_climbing()
  tab.resize(400, 800)
  tab.set_frame_rate(1)
  tab.finger_down("Grip", 30.0, 30.0)
  tab.press("p")
  tap_with(tab, 2, row(:seafoam))
  tab.finger_down(row(:blush), 10.0, 10.0, finger: 2)
  tab.finger_up()
  tap_with(tab, 3, row(:rust))
  tab.finger_up(finger: 2)
  expect settings(tab) == "six none six six none none"

  tab.key_down("shift")
  tab.tap(row(:rust))
  tab.double_click(row(:blush))
  tab.right_click(row(:lagoon))
  tab.press_in(row(:orchid), "space")
  tab.press("enter")
  expect settings(tab) == "six none none all none all"
  expect tab.is_visible("Paused") and lit(tab) == ["Grip"]
}

test "one tap on a round button works once, whatever another finger holds, and whichever lifts first" {
  set_time_limit(8m)
  tab = start_on_phone()
  tab.set_frame_rate(1)
  for held in [css(".stick"), css("canvas"), "Wave", "Grip"] {
    for (button, result, undo) in [
      ("Mute", "Unmute", "Unmute"), ("Pause", "Paused", "Keep climbing"),
    ] {
      for order in [[1, 2], [2, 1]] {
        tab.finger_down(held, 30.0, 30.0)
        tab.finger_down(button, 20.0, 20.0, finger: 2)
        for finger in order {
          tab.finger_up(finger: finger)
          if finger == 2 { expect tab.is_visible(result) }
        }

        expect tab.is_visible(result)
        tab.tap(undo)
        expect not tab.is_visible(result)
        wait(500ms)  // Any sooner, and the page would drop the next tap as a double press.
      }
    }
  }
}

test "a second finger pauses and starts over, while the first is on Eat, Grip or a color" {
  set_time_limit(120s)
  tab = start_on_phone()
  hold(tab, ["up"], 2500ms)
  expect meters(tab) == 1.0
  (resting, spared) = each(
    ("Eat", nothing_spared),
    ("Grip", nothing_spared),
    (chip(:blush), "none none six none none none"),
  )
  touch(tab, middle_of(tab, resting))
  tap_with(tab, 2, "Pause")
  expect tab.is_visible("Paused")
  tap_with(tab, 2, "Start over")
  expect (tab.is_visible("Paused"), meters(tab), energy(tab), lit(tab)) == (false, 0.0, 50.0, [])
  tab.finger_up()
  expect (tab.is_visible("Paused"), settings(tab)) == (false, spared)
}

// The buttons of a climb and of its pause.
fn buttons(is_paused: Bool) -> List<Text> {
  if is_paused {
    ["Keep climbing", "Start over", row(:blush), row(:orchid)]
  } else {
    ["Pause", css(".tools button:last-child"), chip(:rust), "Grip"]
  }
}

// Taps drawn buttons, and returns what shows after each. A crowded tap has up to two other fingers
// resting at drawn places, which may be buttons too. They're called off before they can press.
fn play_taps(is_crowded: Bool) -> List<Text> {
  tab = start_on_phone()
  tab.set_frame_rate(1)
  in_climb = tab.bounding_boxes(css("canvas, .stick, .pad button, .tools button"))
  var rng = random.new(1), shown = List<Text>()
  for _ in 0..20 {
    is_paused = tab.is_visible("Paused")
    for finger in 2..=2 + rng.below(2) {
      point = draw_point(edit rng, if is_paused { in_climb[..1] } else { in_climb[1..] })
      if is_crowded { touch(tab, point, finger: finger) }
    }

    button = buttons(is_paused)[rng.below(4)]
    tap_with(tab, 1, button)
    if is_crowded { tab.cancel_touch() }
    wait(1s)
    shown.push("{button}: {tab.is_visible("Paused")} {tab.is_visible("Unmute")} {settings(tab)}")
  }

  tab.store(:local, "muted", none)
  tab.close()
  shown
}

test "a tap does just what it would alone, wherever other fingers rest in a climb or a pause" {
  set_time_limit(8m)
  expect play_taps(true) == play_taps(false)
}

test "a second finger's tap works on the cards, and on the notice that nothing could be saved" {
  set_time_limit(4m)
  tab = open_on_phone(320, 450)
  tab.set_storage_full(true)
  tab.finger_down(css("h1"), 10.0, 10.0)
  tap_with(tab, 2, "Start climbing")
  tab.press("m")
  expect becomes_true(1s, () => tab.is_visible("Dismiss"))
  tap_with(tab, 2, "Dismiss")
  expect becomes_true(1s, () => not tab.is_visible("Dismiss"))
  tab.finger_up()

  // The resting finger's stick has gone by the time of the tap.
  for way in ["Retry chimney 1", "New chimney"] {
    tab.finger_down(css(".stick"), 85.0, 20.0)
    expect becomes_true(20s, () => tab.is_visible("Out of steam"))
    tap_with(tab, 2, way)
    tab.finger_up()
    expect (energy(tab), tab.address() == "/?chimney=1") == (50.0, way != "New chimney")
  }
}

test "a tap counts beside a finger that has scrolled the pause and stayed down" {
  set_time_limit(120s)
  tab = start_on_phone(width: 320, height: 450)
  tab.press("p")
  top = tab.bounding_box(css(".rows")).y
  tab.finger_down(row(:blush), 50.0, 20.0)
  tab.finger_move(row(:blush), 50.0, 60.0)
  expect tab.bounding_box(css(".rows")).y > top
  tap_with(tab, 2, row(:rust))
  tab.finger_up()
  expect settings(tab) == "none none none six none none"
}

// ---- A finger that slides, scrolls or pinches hasn't tapped.

test "a finger that slides 19 pixels on Pause has tapped it, and one that slides 21 hasn't" {
  set_time_limit(120s)
  tab = start_on_phone()
  tab.finger_down("Grip", 30.0, 30.0)
  for (slide, is_tap) in [(19.0, true), (21.0, false)] {
    tab.finger_down("Pause", 10.0, 20.0, finger: 2)
    tab.finger_move("Pause", 10.0 + slide, 20.0, finger: 2)
    tab.finger_up(finger: 2)
    expect (slide, tab.is_visible("Paused"), lit(tab)) == (slide, is_tap, ["Grip"])
    if is_tap { tab.press("p") }
    wait(1s)
  }
}

// These two count as a finger lands, before the page can tell what it's there for.
test "a pinching finger presses Eat, or a color in the Arms panel, as it lands" {
  set_time_limit(120s)
  tab = start_dancing()
  for target in ["Eat", chip(:rust)] {
    tab.finger_down(css("canvas"), 160.0, 250.0)
    tab.finger_down(target, 10.0, 10.0, finger: 2)
    tab.finger_move(css("canvas"), 160.0, 220.0, finger: 2)
    for finger in [1, 2] { tab.finger_up(finger: finger) }
  }

  expect (energy(tab), settings(tab)) == (38.0, "none none none six none none")
}

test "scrolling the pause's list, or sliding off a row, spares nothing" {
  set_time_limit(120s)
  tab = start_climbing()
  tab.resize(320, 450)
  tab.finger_down("Grip", 30.0, 30.0)
  tab.press("p")
  tab.finger_down(row(:rust), 50.0, 20.0, finger: 2)
  tab.finger_move(row(:rust), 50.0, 120.0, finger: 2)
  for finger in [2, 1] { tab.finger_up(finger: finger) }

  top = tab.bounding_box(row(:rust)).y
  tab.finger_down(row(:rust), 50.0, 20.0)
  tab.finger_move(row(:rust), 50.0, 80.0)
  tab.finger_up()
  expect tab.bounding_box(row(:rust)).y > top

  for (from, to) in [(Strain.blush, Strain.rust), (:rust, :blush)] {
    tab.point_at(row(from), 50.0, 20.0)
    tab.pointer_down()
    tab.point_at(row(to), 50.0, 20.0)
    tab.pointer_up()
  }

  expect settings(tab) == nothing_spared and tab.is_visible("Paused")
}

// ---- The second half of a double tap presses nothing new.

test "a double tap on Pause only pauses, with another finger on Grip" {
  set_time_limit(120s)
  (width, height) = each((568, 250), (800, 360))
  tab = start_on_phone(width: width, height: height)
  button = tab.bounding_box("Pause")
  tab.finger_down("Grip", 30.0, 30.0)
  for gap in [150ms, 1s] {
    touch(tab, (button.x + 20.0, button.y + 30.0), finger: 2)
    tab.finger_up(finger: 2)
    wait(gap)
  }

  expect (tab.is_visible("Paused"), settings(tab)) == (true, nothing_spared)
  tap_with(tab, 2, row(:rust))
  expect settings(tab) == "none none none six none none"
}

test "a double click on Pause doesn't press the row that opens under it" {
  set_time_limit(120s)
  tab = start_climbing()
  tab.resize(568, 250)
  button = tab.bounding_box("Pause")
  tab.double_click("Pause")
  expect tab.bounding_boxes(css(".rows button")).any(box => box.overlaps(button))
  expect settings(tab) == nothing_spared
}

test "a double tap on Keep climbing takes no meal, though Eat is under it" {
  set_time_limit(120s)
  tab = start_dancing()
  eat = tab.bounding_box("Eat")
  tab.press("p")
  button = tab.bounding_box("Keep climbing")
  point = (eat.x + 10.0, button.y + button.height / 2.0)
  for _ in 0..2 { tap_at(tab, point, false) }
  expect (tab.is_visible("Paused"), energy(tab)) == (false, 30.0)
  wait(500ms)
  tap_at(tab, point, false)
  expect energy(tab) == 38.0
}

test "the second half of a double tap presses nothing that the first put in its place" {
  set_time_limit(8m)
  tab = start_dancing()
  tab.set_frame_rate(1)
  var rng = random.new(1)
  for (width, height) in [(568, 250), (320, 450)] {
    tab.resize(width, height)
    for step in 0..16 {
      point = draw_point(edit rng, [
        tab.bounding_box(if step % 2 == 0 { "Pause" } else { "Keep climbing" }),
      ])
      tap_at(tab, point, rng.below(2) == 0)
      before = (step, tab.is_visible("Paused"), settings(tab), counts(tab))
      expect before.1 == (step % 2 == 0)
      tap_at(tab, point, rng.below(2) == 0)
      expect (step, tab.is_visible("Paused"), settings(tab), counts(tab)) == before
      wait(500ms)
    }
  }
}

test "quick taps all count, on a button that stays or on the one beside it" {
  set_time_limit(120s)
  tab = start_on_phone()
  is_crowded = each(true, false)
  for is_paused in [false, true] {
    for strain in [Strain.seafoam, :seafoam, :brimstone] {
      tap_at(tab, middle_of(tab, if is_paused { row(strain) } else { chip(strain) }), is_crowded)
    }

    tab.press("p")
  }

  expect settings(tab) == "six all none none none none"
}

test "a quick second tap that's far from the first is no double tap" {
  set_time_limit(120s)
  tab = start_on_phone()
  tab.finger_down("Grip", 30.0, 30.0)
  button = tab.bounding_box("Pause")
  tap_with(tab, 2, "Pause")
  wait(250ms)
  expect tab.bounding_box(row(:orchid)).y - button.y > 400.0
  tap_with(tab, 2, row(:orchid))
  expect (settings(tab), tab.is_visible("Paused")) == ("none none none none none six", true)
}

import test_tabs { BrowserTab, TestColor, css, role, wait }
import ./playing { balance, energy, heat, hold, meters, open_on_phone, portions, start_climbing, start_on_first_ledge }

with test_tabs

// How far along a gauge's bar its marker ends, from 0 to 100.
fn bar(tab: BrowserTab, gauge: Str) -> F64 {
  (track, marker) =
    (tab.bounding_box(css("{gauge} .bar")), tab.bounding_box(css("{gauge} .bar span")))
  100.0 * (marker.x + marker.width - track.x) / track.width
}

test "the gauges show what a climb up bare rock gains and costs" {
  set_time_limit(120s)
  tab = start_climbing()
  expect tab.texts(css(".gauges")) == ["Energy 50 Heat in 2°C water 0% Balance 100%"]
  expect tab.texts(css(".height")) == ["0.0 m Sulfur"] and portions(tab) == 0.0
  tab.press("e")
  expect energy(tab) == 50.0

  // In 13 seconds it climbs 1,014 units, at 2.8 portions a second.
  hold(tab, ["up", "right"], 13s)
  expect tab.texts(css(".height")) == ["5.1 m Iron"]
  expect energy(tab) == 14.0 and bar(tab, ".energy").is_near(14.0, 0.5)
  expect tab.texts(css(".advice")) == ["You're running low, with nothing to eat. Grow some food!"]
}

test "the arms go where the pointer is pressed, and only the hair in the smoke scorches" {
  set_time_limit(120s)
  tab = start_on_first_ledge()
  tab.point_at(css("canvas"), 1000.0, 420.0)
  tab.pointer_down()
  wait(2s)
  expect tab.count(css(".scalded, .scorched")) == 0 and bar(tab, ".balance") < 45.0

  tab.point_at(css("canvas"), 600.0, 380.0)
  hold(tab, ["shift"], 4s)
  expect tab.count(css(".scorched:first-child")) == 1
  expect tab.count(css(".scorched:nth-child(9)")) == 0
  tab.pointer_up()
  wait(1s)
  expect balance(tab) == 100.0
}

test "a crab that waves too long tips, and falls off its ledge" {
  set_time_limit(120s)
  tab = start_on_first_ledge()
  height = meters(tab)
  tab.key_down("space")
  wait(4s)
  expect balance(tab) < 60.0 and meters(tab) == height
  wait(4500ms)
  expect meters(tab) < 0.2
}

test "the heat rises in the smoke" {
  set_time_limit(120s)
  tab = start_on_first_ledge()
  hold(tab, ["left"], 1s)
  wait(2500ms)
  expect heat(tab) > 40.0 and bar(tab, ".heat").is_near(heat(tab), 0.5)
  expect tab.texts(css(".advice")) == ["Your body is overheating. Get away from the plume!"]
}

// Lingers on the title, so that the climb starts with the camera where a new player has it.
fn start_after_title(width: Int, height: Int) -> BrowserTab {
  tab = open_on_phone(width, height)
  wait(500ms)
  tab.click("Start climbing")
  tab
}

// The crab is all one piece, and taller than the advice. So if the advice covers any of it, there's
// ivory under the advice's top or one of its sides.
fn advice_covers_crab(tab: BrowserTab) -> Bool {
  box = tab.bounding_box(css(".advice"))
  top = List.filled_by(box.width.to_int_clamped() / 3, i => (3.0 * F64(i), 0.0))
  side = List.filled_by(box.height.to_int_clamped() / 3, i => 3.0 * F64(i))
  (top + side.map(y => (0.0, y)) + side.map(y => (box.width, y))).any(((x, y)) => {
    TestColor { r, g, b, .. } = tab.color_at(css("canvas"), box.x + x, box.y + y)
    r > 200 and 5 <= r - g <= 25 and 12 <= g - b <= 30
  })
}

test "at the start on an upright phone, the advice covers neither the crab nor a panel" {
  set_time_limit(120s)
  (width, height) = each((320, 450), (375, 550), (390, 664))
  tab = start_after_title(width, height)
  wait(3s)
  expect not advice_covers_crab(tab)
  advice = tab.bounding_box(css(".advice"))
  expect not tab.bounding_boxes(css(".panel:not(.advice)")).any(other => other.overlaps(advice))
  expect advice.y + advice.height <= F64(height) and not tab.overflows_horizontally(css(".advice"))
  expect tab.texts(role(:status))
    .has("Too cold to grow here. Get nearer the plume, or wait for the current.")
}

test "the small print after Heat is no larger than its label, and clear of the percentage" {
  set_time_limit(120s)
  tab = if each(true, false) { start_after_title(390, 664) } else { start_climbing() }
  hold(tab, ["left"], 1250ms)
  wait(2500ms)
  expect heat(tab) >= 10.0  // Both figures now have two digits.
  for (width, height) in [(320, 450), (390, 664), (568, 250), (932, 430), (1280, 800)] {
    tab.resize(width, height)
    (label, print) = (tab.bounding_box(css(".heat dt span")), tab.bounding_box(css(".heat small")))
    gap = tab.bounding_boxes(css(".heat dd"))[0].x - (print.x + print.width)
    expect (width, print.height <= label.height, gap > 6.0) == (width, true, true)
  }
}

test "in no frame does the advice cover the crab, as it walks, climbs, reaches down and falls" {
  set_time_limit(4m)
  (width, height) = each((568, 250), (320, 450), (430, 521), (640, 280), (720, 320), (932, 430))
  tab = start_after_title(width, height)
  slot = tab.bounding_box(css(".advice-slot"))
  var has_fallen = false
  for (key, frames, is_reaching) in [
    ("shift", 2, false),
    ("left", 2, true),
    ("shift", 4, true),
    ("up", 12, false),
    ("down", 3, true),
    ("up", 14, true),
  ] {
    if is_reaching {
      tab.point_at(css("canvas"), F64(width) / 2.0, F64(height) / 2.0)
      tab.pointer_down()
      tab.point_at(css("canvas"), F64(width) / 4.0, F64(height) - 1.0)
    }

    for frame in 0..frames {
      hold(tab, [key], 250ms)
      expect (key, frame, advice_covers_crab(tab)) == (key, frame, false)
      expect tab.bounding_box(css(".advice-slot")) == slot  // Or the camera would bob.
      has_fallen = has_fallen or tab.has_text(css(".advice"), "Whoops!")
    }

    if is_reaching { tab.pointer_up() }
  }

  expect has_fallen
}

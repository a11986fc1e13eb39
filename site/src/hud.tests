// What the gauges and the Arms chart show as the crab moves.
import test_tabs { BrowserTab, css, wait }
import ./playing {
  balance, energy, heat, hold, meters, portions, start_climbing, start_on_first_ledge,
}

with test_tabs

// How far along a gauge's bar its marker ends, from 0 to 100.
fn bar(tab: BrowserTab, gauge: Str) -> F64 {
  (track, marker) =
    (tab.bounding_box(css("{gauge} .bar")), tab.bounding_box(css("{gauge} .bar span")))
  100.0 * (marker.x + marker.width - track.x) / track.width
}

test "the gauges show what a climb up bare rock gains and costs" {
  set_time_limit(120s)
  tab = start_climbing()
  expect tab.texts(css(".gauges")) == ["Energy 50 Heat in 2°C water 0% Balance 100%"]
  expect tab.texts(css(".height")) == ["0.0 m Sulfur"] and portions(tab) == 0.0
  tab.press("e")
  expect energy(tab) == 50.0

  // In 13 seconds it climbs 1,014 units, at 2.8 portions a second.
  hold(tab, ["up", "right"], 13s)
  expect tab.texts(css(".height")) == ["5.1 m Iron"]
  expect energy(tab) == 14.0 and bar(tab, ".energy").is_near(14.0, 0.5)
  expect tab.texts(css(".advice")) == ["You're running low, with nothing to eat. Grow some food!"]
}

test "the arms go where the pointer is pressed, and only the hair in the smoke scorches" {
  set_time_limit(120s)
  tab = start_on_first_ledge()
  tab.point_at(css("canvas"), 1000.0, 420.0)
  tab.pointer_down()
  wait(2s)
  expect tab.count(css(".scalded, .scorched")) == 0 and bar(tab, ".balance") < 45.0

  tab.point_at(css("canvas"), 600.0, 380.0)
  hold(tab, ["shift"], 4s)
  expect tab.count(css(".scorched:first-child")) == 1
  expect tab.count(css(".scorched:nth-child(9)")) == 0
  tab.pointer_up()
  wait(1s)
  expect balance(tab) == 100.0
}

test "a crab that waves too long tips, and falls off its ledge" {
  set_time_limit(120s)
  tab = start_on_first_ledge()
  height = meters(tab)
  tab.key_down("space")
  wait(4s)
  expect balance(tab) < 60.0 and meters(tab) == height
  wait(4500ms)
  expect meters(tab) < 0.2
}

test "the heat rises in the smoke" {
  set_time_limit(120s)
  tab = start_on_first_ledge()
  hold(tab, ["left"], 1s)
  wait(2500ms)
  expect heat(tab) > 40.0 and bar(tab, ".heat").is_near(heat(tab), 0.5)
  expect tab.texts(css(".advice")) == ["Your body is overheating. Get away from the plume!"]
}

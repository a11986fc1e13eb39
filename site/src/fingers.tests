import test_tabs { becomes_true, css }
import ./playing { settings, start_on_phone }

with test_tabs

const nothing_spared = "none none none none none none"

test "lifting the finger that steered until Out of steam leaves that card" {
  set_time_limit(4m)
  tab = start_on_phone()
  tab.finger_down(css(".stick"), 100.0, 30.0)
  expect becomes_true(20s, () => tab.is_visible("Out of steam"))
  tab.finger_up()
  expect tab.is_visible("Out of steam") and tab.address() == "/?chimney=1"
}

test "a finger that's on a round button when P is pressed spares nothing as it lifts" {
  set_time_limit(120s)
  tab = start_on_phone(width: 568, height: 250)
  tab.finger_down(each("Mute", "Pause"), 20.0, 20.0)
  tab.press("p")
  tab.finger_up()
  expect (tab.is_visible("Paused"), settings(tab)) == (true, nothing_spared)
}

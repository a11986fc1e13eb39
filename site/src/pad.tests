import test_tabs { css, wait }
import ./playing { balance, energy, meters, portions, start_on_phone }

with test_tabs

test "a phone's player can climb, wave, grip and eat, with several fingers at once" {
  set_time_limit(120s)
  tab = start_on_phone()
  expect tab.is_disabled("Eat")
  tab.finger_down(css(".stick"), 60.0, 15.0)
  wait(2500ms)
  tab.finger_move(css(".stick"), 15.0, 60.0)
  wait(250ms)
  tab.finger_up()
  expect meters(tab) == 1.0

  tab.finger_down("Wave", 30.0, 30.0)
  tab.finger_down("Grip", 30.0, 30.0, finger: 2)
  wait(8s)
  (grown, before) = (portions(tab), energy(tab))
  expect balance(tab) == 100.0 and tab.texts("Eat") == ["Eat 8"]
  tab.finger_down("Eat", 30.0, 30.0, finger: 3)
  tab.finger_up(finger: 3)
  expect (portions(tab), energy(tab)) == (grown - 8.0, before + 8.0)

  tab.finger_up(finger: 2)
  expect tab.texts(css("button.held")) == ["Wave"]
}

test "a touch that's interrupted lets go of everything" {
  tab = start_on_phone()
  tab.finger_down(css(".stick"), 95.0, 25.0)
  tab.finger_down(css("canvas"), 100.0, 300.0, finger: 2)
  expect tab.count(css(".held")) == 3 and tab.count(css(".up.held, .right.held")) == 2
  tab.cancel_touch()
  expect tab.count(css(".held")) == 0
}

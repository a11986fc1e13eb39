import test_tabs { css, wait }
import ./playing { balance, energy, meters, portions, start_on_phone }

with test_tabs

test "a phone's player can climb, wave, grip and eat, with several fingers at once" {
  set_time_limit(120s)
  tab = start_on_phone()
  expect tab.is_disabled("Eat")
  tab.finger_down(css(".stick"), 60.0, 15.0)
  wait(2500ms)
  tab.finger_move(css(".stick"), 15.0, 60.0)
  wait(250ms)
  tab.finger_up()
  expect meters(tab) == 1.0

  tab.finger_down("Wave", 30.0, 30.0)
  tab.finger_down("Grip", 30.0, 30.0, finger: 2)
  wait(8s)
  (grown, before) = (portions(tab), energy(tab))
  expect balance(tab) == 100.0 and tab.texts("Eat") == ["Eat 8"]
  tab.finger_down("Eat", 30.0, 30.0, finger: 3)
  tab.finger_up(finger: 3)
  expect (portions(tab), energy(tab)) == (grown - 8.0, before + 8.0)

  tab.finger_up(finger: 2)
  expect tab.texts(css("button.held")) == ["Wave"]
}

test "a touch that's interrupted lets go of everything" {
  tab = start_on_phone()
  tab.finger_down(css(".stick"), 95.0, 25.0)
  tab.finger_down(css("canvas"), 100.0, 300.0, finger: 2)
  expect tab.count(css(".held")) == 3 and tab.count(css(".up.held, .right.held")) == 2
  tab.cancel_touch()
  expect tab.count(css(".held")) == 0
}

// A browser's bars take up to a quarter of the screen, and leave any height. So this tries a range
// of windows, from the smallest phone's up, with widths on both sides of each change of layout.
test "the panels fit on any phone, either way up, and don't cover each other" {
  set_time_limit(120s)
  tab = start_on_phone()
  (widths, heights): (List<Int>, List<Int>) = each(
    ([320, 340, 375, 390, 430], [450, 520, 521, 560, 600, 800]),
    ([568, 600, 601, 640, 719, 720, 800, 932], [250, 280, 320, 360, 430]),
  )
  for width in widths {
    for height in heights {
      tab.resize(width, height)
      boxes = tab.bounding_boxes(css(".panel"))
      for i, box in boxes {
        fits = box.x >= 0.0
          and box.x + box.width <= F64(width)
          and box.y >= 0.0
          and box.y + box.height <= F64(height)
        is_clear = not boxes[..i].any(other => other.overlaps(box))
        expect (width, height, fits, is_clear) == (width, height, true, true)
      }
    }
  }
}

test "a small phone on its side shows all of Eat" {
  tab = start_on_phone()
  tab.resize(640, 280)
  button = tab.bounding_box("Eat")
  expect button.y + button.height <= 280.0
}

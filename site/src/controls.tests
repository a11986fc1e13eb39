import test_tabs { css, wait }
import ./playing { hold, meters, shell_x, start_climbing }

with test_tabs

test "the crab sidesteps while a key is held, and stops when it's let go" {
  set_time_limit(120s)
  tab = start_climbing()
  wait(2s)  // The camera is still gliding in from the title.
  before = shell_x(tab)
  hold(tab, [each("right", "d")], 1s)
  wait(1s)
  expect (shell_x(tab) - before).is_near(142.0, 10.0)
}

test "opposite keys cancel, and letting go of one of two keys for a direction doesn't stop it" {
  set_time_limit(120s)
  tab = start_climbing()
  wait(2s)  // The camera is still gliding in from the title.
  before = shell_x(tab)
  hold(tab, ["left", "right"], 1s)
  expect shell_x(tab) == before
  tab.key_down("d")
  tab.press("right")
  wait(1s)
  expect shell_x(tab) > before + 100.0
}

test "each key of WASD does what its arrow does" {
  set_time_limit(120s)
  tab = start_climbing()
  for (letter, arrow) in [("w", "up"), ("a", "left"), ("s", "down"), ("d", "right")] {
    for key in [letter, arrow] {
      tab.key_down(key)
      expect tab.count(css(".held")) == 1 and tab.count(css(".{arrow}.held")) == 1
      tab.key_up(key)
    }
  }

  hold(tab, ["w"], 1500ms)
  hold(tab, ["s"], 500ms)
  expect meters(tab) == 0.4
}

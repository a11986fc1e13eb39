import test_tabs { wait }
import ./playing { hold, shell_x, start_climbing }

with test_tabs

test "the crab sidesteps while a key is held, and stops when it's let go" {
  set_time_limit(120s)
  tab = start_climbing()
  wait(2s)  // The camera is still gliding in from the title.
  before = shell_x(tab)
  hold(tab, [each("right", "d")], 1s)
  wait(1s)
  expect (shell_x(tab) - before).is_near(142.0, 10.0)
}

test "opposite keys cancel, and letting go of one of two keys for a direction doesn't stop it" {
  set_time_limit(120s)
  tab = start_climbing()
  wait(2s)  // The camera is still gliding in from the title.
  before = shell_x(tab)
  hold(tab, ["left", "right"], 1s)
  expect shell_x(tab) == before
  tab.key_down("d")
  tab.press("right")
  wait(1s)
  expect shell_x(tab) > before + 100.0
}

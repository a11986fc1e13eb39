// The page as a whole. Each of its subjects has a file of its own, which AGENTS.md lists.
import test_tabs
import ./playing { start_climbing }

with test_tabs

test "the page survives being used at random" {
  set_time_limit(4m)
  tab = start_climbing()
  tab.resize(400, 600)
  tab.run_random_steps(30)
}

// What the instructions say. The cards that end a climb are in summit.tests and losses.tests.
import test_tabs { css, open_tab }

with test_tabs

test "the title's instructions and the pause's say that the crab also eats by itself" {
  line = "Eat with E for energy, but save some to show. Your crab also eats by itself when its energy runs out."
  tab = open_tab("/")
  expect tab.texts(css(".instructions li")).has(line)
  tab.click("Start climbing")
  tab.press("p")
  expect tab.texts(css("dialog .instructions li")).has(line)
}

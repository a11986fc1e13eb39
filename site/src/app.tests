import test_tabs { css, open_tab, wait }

with test_tabs

test "the page opens on a glowing vent in blue water" {
  tab = open_tab("/")
  wait(100ms)
  (vent, water) = (tab.color_at(css("canvas"), 771.0, 611.0), tab.color_at(css("canvas"), 5.0, 5.0))
  expect vent.r > 240 and water.b > 2 * water.r
}

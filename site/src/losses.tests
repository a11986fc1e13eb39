// The two ways to lose a climb, and what their cards offer.
import test_tabs { becomes_true, css, wait }
import ./playing {
  hold, meters, portions, run_out_of_steam, shrink, slow_tab, start_climbing, start_on_first_ledge,
}

with test_tabs

test "a climb that's lost sets no best, whatever grew on the way" {
  set_time_limit(120s)
  tab = start_on_first_ledge()
  shrink(tab)
  hold(tab, ["shift", "space"], 7s)
  expect portions(tab) > 0.0
  hold(tab, ["left"], 1s)
  expect becomes_true(10s, () => tab.is_visible("Too hot to handle"))
  expect tab.stored(:local, "best") is none
}

test "a crab that stays in the smoke overheats, and the next climb starts afresh" {
  set_time_limit(120s)
  tab = start_on_first_ledge()
  hold(tab, ["left"], 1s)
  for key in ["shift", "space", "up"] { tab.key_down(key) }
  wait(6s)
  tab.key_repeat("space")
  tab.key_up("space")
  expect tab.is_visible("Too hot to handle") and tab.is_visible("You were 1.0 m up, of 15 m.")
  expect tab.texts(css(".muted")) == ["Retry chimney 1"]

  tab.click("Retry chimney 1")
  wait(1s)
  expect tab.texts(css(".gauges")) == ["Energy 50 Heat in 2°C water 0% Balance 100%"]
  expect meters(tab) == 0.0
}

test "a crab that never feeds runs out of steam, on this chimney and on a new one" {
  set_time_limit(120s)
  tab = start_climbing()
  run_out_of_steam(tab)
  expect tab.is_visible("You were 7.0 m up, of 15 m.")

  tab.click("New chimney")
  run_out_of_steam(tab)
  expect tab.attribute(css("a"), "href") != "?chimney=1"
}

test "a lost climb's card gives the saved best, unless that's junk, and offers no portrait" {
  set_time_limit(120s)
  (saved, line) =
    each(("170", "Your best is 170 points. Retry chimney 1"), ("junk", "Retry chimney 1"))
  tab = slow_tab()
  tab.store(:local, "best", saved)
  tab.visit("/?chimney=1")
  tab.click("Start climbing")
  shrink(tab)
  run_out_of_steam(tab)
  expect tab.texts(css(".muted")) == [line] and tab.texts(css(".story button")) == ["New chimney"]
  expect tab.stored(:local, "best") == saved
}

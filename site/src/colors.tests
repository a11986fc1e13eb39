// How the colors' settings are shown, and how long they last.
import test_tabs { css }
import ./playing {
  nothing_spared, row, run_out_of_steam, settings, shrink, start_climbing, start_dancing,
}

with test_tabs

test "colors can be spared in a pause, and stay so through Start over but not a reload" {
  set_time_limit(120s)
  tab = start_climbing()
  tab.press("p")
  tab.click(row(:rust))
  tab.key_down("6")
  tab.key_repeat("6")
  tab.key_up("6")
  tab.press("ctrl+3")
  expect tab.is_visible("Paused")
  expect tab.texts(css(".rows .setting"))
    == ["spare none", "spare none", "spare none", "spare six", "spare none", "spare six"]
  tab.click("Start over")
  expect settings(tab) == "none none none six none six"

  tab.reload()
  tab.press("1")  // There's no climb yet.
  tab.click("Start climbing")
  expect settings(tab) == nothing_spared
}

test "choices last through Retry and New chimney" {
  set_time_limit(4m)
  tab = start_climbing()
  shrink(tab)
  for key in ["3", "5", "5"] { tab.press(key) }
  for way in ["Retry chimney 1", "New chimney"] {
    run_out_of_steam(tab)
    tab.press("1")  // The climb is over.
    tab.click(way)
    expect settings(tab) == "none none six none all none"
  }
}

test "the pause's list has each color's key, name, count and setting, in rows that fit a thumb" {
  set_time_limit(120s)
  tab = start_dancing()
  for key in ["2", "4", "4", "p"] { tab.press(key) }
  expect Strain.all.map(strain => tab.name_of(row(strain))) == [
    "1 Seafoam 15 portions, enough for the bonus, spare none mild sulfur, 2 points a portion",
    "2 Brimstone 7 portions, enough for the bonus, spare six hot sulfur, 3 points a portion",
    "3 Blush 0 portions, spare none mild iron, 2 points a portion",
    "4 Rust 0 portions, spare all hot iron, 3 points a portion",
    "5 Lagoon 0 portions, spare none mild methane, 2 points a portion",
    "6 Orchid 0 portions, spare none hot methane, 3 points a portion",
  ]
  expect tab.count(css(".rows .reached svg")) == 2
  expect tab.texts(css(".instructions li"))
    .has("Spare a color from meals: press its count, or 1 to 6.")
  for (width, height) in [(320, 450), (568, 250), (1280, 800)] {
    tab.resize(width, height)
    expect tab.bounding_boxes(css(".rows button")).all(box => box.height >= 44.0)
    expect not tab.overflows_horizontally(css("dialog"))
  }
}

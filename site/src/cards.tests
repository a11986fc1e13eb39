import test_tabs { BrowserTab, becomes_true, css, open_tab, wait }
import ./layout { expect_fit, windows }
import ./pictures { Picture, read_png }
import ./playing {
  arrive_at, climb_to_summit, energy, hold, meters, portions, run_out_of_steam, shrink,
  start_climbing, start_on_first_ledge,
}
import ./rules/sparing { spare }
import ./rules/water { Strain }

with test_tabs

// The crab stands in the middle, and sways by up to 50 pixels. Its arms rise on either side of it.
fn expect_portrait(picture: Picture) {
  expect (picture.width, picture.height) == (1000, 1000)
  expect pixels_like(picture, (255, 246, 228), (420, 580), (570, 650)) > 700  // Its ivory shell
  for (strain, color, has_grown) in [
    ("Seafoam", (84, 240, 184), true),
    ("Brimstone", (255, 222, 60), true),
    ("Blush", (255, 138, 196), true),
    ("Rust", (255, 146, 54), false),
    ("Lagoon", (66, 190, 255), true),
    ("Orchid", (182, 118, 255), false),
  ] {
    pixels = pixels_like(picture, color, (200, 800), (280, 580))
    expect (strain, pixels > 1000, pixels > 0) == (strain, has_grown, has_grown)
  }
}

fn pixels_like(
  picture: Picture,
  color: (Int, Int, Int),
  across: (Int, Int),
  down: (Int, Int),
) -> Int {
  var count = 0
  for y in down.0..down.1 {
    for x in across.0..across.1 {
      (r, g, b) = picture.color_at(x, y)
      if (r - color.0).abs() + (g - color.1).abs() + (b - color.2).abs() < 10 { count += 1 }
    }
  }

  count
}

test "the title's instructions and the pause's say that the crab also eats by itself" {
  line = "Eat with E for energy, but save some to show. Your crab also eats by itself when its energy runs out."
  tab = open_tab("/")
  expect tab.texts(css(".instructions li")).has(line)
  tab.click("Start climbing")
  tab.press("p")
  expect tab.texts(css("dialog .instructions li")).has(line)
}

test "the summit scores the arms that grew on the way, keeps a new best, and saves their portrait" {
  set_time_limit(8m)
  tab = start_climbing()
  tab.store(:local, "best", "170")
  farm = climb_to_summit(tab).player.crab.farm
  expect Strain.all.map(strain => farm.portions_of(strain)) == [32, 5, 12, 0, 8, 0]

  tab.press("e")
  wait(2s)
  expect tab.texts(css(".tally li")) == [
    "Seafoam mild sulfur 32 × 2 64",
    "Brimstone hot sulfur 5 × 3 15",
    "Blush mild iron 12 × 2 24",
    "Rust hot iron 0 × 3 0",
    "Lagoon mild methane 8 × 2 16",
    "Orchid hot methane 0 × 3 0",
    "Colors with 6 or more 3 × 20 60",
  ]
  expect tab.texts(css("h2, .total")) == ["A Fine Pair of Sleeves", "179 points"]
  expect tab.texts(css(".muted")) == ["Your best is 179 points. Retry chimney 1"]
  expect tab.stored(:local, "best") == "179"

  tab.click("Save a portrait")
  expect becomes_true(10s, () => tab.downloads().size == 1)
  picture = tab.downloads()[0]
  expect picture.name == "yeti-crab.png"
  expect_portrait(read_png(picture.body))
}

test "a lower score leaves the best alone, even one that this tab hasn't heard of" {
  set_time_limit(8m)
  tab = start_climbing()
  tab.store(:local, "best", "180", is_heard: false)
  _ = climb_to_summit(tab)
  wait(500ms)
  expect tab.texts(css(".total")) == ["179 points"]
  expect tab.texts(css(".muted")) == ["Your best is 180 points. Retry chimney 1"]
  expect tab.stored(:local, "best") == "180"
}

test "the same careful climb scores 213 if it spares six of each mild color and all of each hot one" {
  set_time_limit(8m)
  tab = start_climbing()
  for key in ["1", "2", "2", "3", "4", "4", "5", "6", "6"] { tab.press(key) }
  _ = climb_to_summit(tab, sparing: spare(six: [:seafoam, :blush, :lagoon], all: [
    :brimstone, :rust, :orchid,
  ]))
  wait(500ms)
  expect tab.texts(css(".tally li")) == [
    "Seafoam mild sulfur 17 × 2 34",
    "Brimstone hot sulfur 15 × 3 45",
    "Blush mild iron 14 × 2 28",
    "Rust hot iron 0 × 3 0",
    "Lagoon mild methane 7 × 2 14",
    "Orchid hot methane 4 × 3 12",
    "Colors with 6 or more 4 × 20 80",
  ]
  expect tab.texts(css(".total")) == ["213 points"]
}

test "the same careful climb scores 194 if the crab is left to eat by itself" {
  set_time_limit(8m)
  tab = start_climbing()
  _ = climb_to_summit(tab, presses_eat: false)
  wait(500ms)
  expect tab.texts(css(".tally li")) == [
    "Seafoam mild sulfur 32 × 2 64",
    "Brimstone hot sulfur 5 × 3 15",
    "Blush mild iron 14 × 2 28",
    "Rust hot iron 0 × 3 0",
    "Lagoon mild methane 12 × 2 24",
    "Orchid hot methane 1 × 3 3",
    "Colors with 6 or more 3 × 20 60",
  ]
  expect tab.texts(css(".total")) == ["194 points"]
  expect_fit(tab, ".story", [(640, 600), (620, 600), (600, 560), (700, 600)])
  expect_fit(tab, ".story", windows())
}

test "a climb that's lost sets no best, whatever grew on the way" {
  set_time_limit(120s)
  tab = start_on_first_ledge()
  shrink(tab)
  hold(tab, ["shift", "space"], 7s)
  expect portions(tab) > 0.0
  hold(tab, ["left"], 1s)
  expect becomes_true(10s, () => tab.is_visible("Too hot to handle"))
  expect tab.stored(:local, "best") is none
}

test "a crab that stays in the smoke overheats, and the next climb starts afresh" {
  set_time_limit(120s)
  tab = start_on_first_ledge()
  hold(tab, ["left"], 1s)
  for key in ["shift", "space", "up"] { tab.key_down(key) }
  wait(6s)
  tab.key_repeat("space")
  tab.key_up("space")
  expect tab.is_visible("Too hot to handle") and tab.is_visible("You were 1.0 m up, of 15 m.")
  expect tab.texts(css(".muted")) == ["Retry chimney 1"]

  tab.click("Retry chimney 1")
  wait(1s)
  expect tab.texts(css(".gauges")) == ["Energy 50 Heat in 2°C water 0% Balance 100%"]
  expect meters(tab) == 0.0
}

test "a crab that never feeds runs out of steam, on this chimney and on a new one" {
  set_time_limit(120s)
  tab = start_climbing()
  run_out_of_steam(tab)
  expect tab.is_visible("You were 7.0 m up, of 15 m.")

  tab.click("New chimney")
  run_out_of_steam(tab)
  expect tab.attribute(css("a"), "href") != "?chimney=1"
}

test "a click that sends Retry's link elsewhere leaves the result in this tab" {
  set_time_limit(120s)
  tab = start_climbing()
  shrink(tab)
  run_out_of_steam(tab)

  // Command isn't tried, since off a Mac the browser itself follows that click in the same tab.
  for key in ["ctrl", "shift", "alt"] {
    tab.key_down(key)
    tab.click("Retry chimney 1")
    tab.key_up(key)
    expect tab.is_visible("Out of steam")
  }

  tab.click("Retry chimney 1")
  expect not tab.is_visible("Out of steam") and energy(tab) == 50.0
}

test "New chimney and Retry put their chimney in the address, and add no step to Back" {
  set_time_limit(4m)
  tab = arrive_at("/?chimney=1")
  tab.click("Start climbing")
  run_out_of_steam(tab)
  tab.click("New chimney")
  run_out_of_steam(tab)
  link = tab.attribute(css("a"), "href") else panic("Retry is a link")
  expect link != "?chimney=1" and tab.address() == "/{link}"

  tab.click(css("a"))
  tab.reload()
  tab.click("Start climbing")
  run_out_of_steam(tab)
  expect tab.attribute(css("a"), "href") == link and tab.address() == "/{link}"
  tab.back()
  expect tab.address() == "/?before"
}

// Ends the climb, to read its chimney off the card.
fn chimney_climbed(tab: BrowserTab) -> Text {
  run_out_of_steam(tab)
  tab.texts(css("a"))[0].replace("Retry chimney ", "")
}

test "however a climb begins, the address names its chimney, and Back gains no step" {
  set_time_limit(4m)
  tab = arrive_at(each("/", "/?chimney=2&from=ann"))
  tab.click("Start climbing")
  var chimney = chimney_climbed(tab)
  for way in ["Retry", "New chimney", "Start over"] {
    tab.click(if way == "New chimney" { way } else { css("a") })
    if way == "Start over" {
      tab.press("p")
      tab.click(way)
    }

    address = tab.address()
    before = replace(edit chimney, chimney_climbed(tab))
    expect (way, address, chimney == before) == (way, "/?chimney={chimney}", way != "New chimney")
  }

  tab.back()
  expect tab.address() == "/?before"
}

// An address with a fragment is a step of the same page, so Back to it loads nothing.
test "Back to an address with another chimney brings that chimney" {
  set_time_limit(4m)
  tab = arrive_at("/?chimney=1")
  tab.visit("/?chimney=1#top")
  tab.click("Start climbing")
  run_out_of_steam(tab)
  tab.click("New chimney")
  tab.back()
  if tab.is_visible("Start climbing") { tab.click("Start climbing") }
  expect (tab.address(), chimney_climbed(tab)) == ("/?chimney=1", "1")
}

test "an address with no chimney gets another at each visit" {
  set_time_limit(4m)
  tab = arrive_at("/")
  tab.click("Start climbing")
  first = chimney_climbed(tab)
  tab.reload()
  tab.click("Start climbing")
  expect chimney_climbed(tab) != first and tab.address() == "/"
}

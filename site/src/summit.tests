// Whole climbs to the summit, for the score, the best and the portrait.
import test_tabs { becomes_true, css, wait }
import ./layout { expect_fit, windows }
import ./pictures { Picture, read_png }
import ./playing { climb_to_summit, start_climbing }
import ./rules/sparing { spare }
import ./rules/water { Strain }

with test_tabs

// The crab stands in the middle, and sways by up to 50 pixels. Its arms rise on either side of it.
fn expect_portrait(picture: Picture) {
  expect (picture.width, picture.height) == (1000, 1000)
  expect pixels_like(picture, (255, 246, 228), (420, 580), (570, 650)) > 700  // Its ivory shell
  for (strain, color, has_grown) in [
    ("Seafoam", (84, 240, 184), true),
    ("Brimstone", (255, 222, 60), true),
    ("Blush", (255, 138, 196), true),
    ("Rust", (255, 146, 54), false),
    ("Lagoon", (66, 190, 255), true),
    ("Orchid", (182, 118, 255), false),
  ] {
    pixels = pixels_like(picture, color, (200, 800), (280, 580))
    expect (strain, pixels > 1000, pixels > 0) == (strain, has_grown, has_grown)
  }
}

fn pixels_like(
  picture: Picture,
  color: (Int, Int, Int),
  across: (Int, Int),
  down: (Int, Int),
) -> Int {
  var count = 0
  for y in down.0..down.1 {
    for x in across.0..across.1 {
      (r, g, b) = picture.color_at(x, y)
      if (r - color.0).abs() + (g - color.1).abs() + (b - color.2).abs() < 10 { count += 1 }
    }
  }

  count
}

test "the summit scores the arms that grew on the way, keeps a new best, and saves their portrait" {
  set_time_limit(8m)
  tab = start_climbing()
  tab.store(:local, "best", "170")
  farm = climb_to_summit(tab).player.crab.farm
  expect Strain.all.map(strain => farm.portions_of(strain)) == [32, 5, 12, 0, 8, 0]

  tab.press("e")
  wait(2s)
  expect tab.texts(css(".tally li")) == [
    "Seafoam mild sulfur 32 × 2 64",
    "Brimstone hot sulfur 5 × 3 15",
    "Blush mild iron 12 × 2 24",
    "Rust hot iron 0 × 3 0",
    "Lagoon mild methane 8 × 2 16",
    "Orchid hot methane 0 × 3 0",
    "Colors with 6 or more 3 × 20 60",
  ]
  expect tab.texts(css("h2, .total")) == ["A Fine Pair of Sleeves", "179 points"]
  expect tab.texts(css(".muted")) == ["Your best is 179 points. Retry chimney 1"]
  expect tab.stored(:local, "best") == "179"

  tab.click("Save a portrait")
  expect becomes_true(10s, () => tab.downloads().size == 1)
  picture = tab.downloads()[0]
  expect picture.name == "yeti-crab.png"
  expect_portrait(read_png(picture.body))
}

test "a lower score leaves the best alone, even one that this tab hasn't heard of" {
  set_time_limit(8m)
  tab = start_climbing()
  tab.store(:local, "best", "180", is_heard: false)
  _ = climb_to_summit(tab)
  wait(500ms)
  expect tab.texts(css(".total")) == ["179 points"]
  expect tab.texts(css(".muted")) == ["Your best is 180 points. Retry chimney 1"]
  expect tab.stored(:local, "best") == "180"
}

test "the same careful climb scores 213 if it spares six of each mild color and all of each hot one" {
  set_time_limit(8m)
  tab = start_climbing()
  for key in ["1", "2", "2", "3", "4", "4", "5", "6", "6"] { tab.press(key) }
  _ = climb_to_summit(tab, sparing: spare(six: [:seafoam, :blush, :lagoon], all: [
    :brimstone, :rust, :orchid,
  ]))
  wait(500ms)
  expect tab.texts(css(".tally li")) == [
    "Seafoam mild sulfur 17 × 2 34",
    "Brimstone hot sulfur 15 × 3 45",
    "Blush mild iron 14 × 2 28",
    "Rust hot iron 0 × 3 0",
    "Lagoon mild methane 7 × 2 14",
    "Orchid hot methane 4 × 3 12",
    "Colors with 6 or more 4 × 20 80",
  ]
  expect tab.texts(css(".total")) == ["213 points"]
}

test "the same careful climb scores 194 if the crab is left to eat by itself" {
  set_time_limit(8m)
  tab = start_climbing()
  _ = climb_to_summit(tab, presses_eat: false)
  wait(500ms)
  expect tab.texts(css(".tally li")) == [
    "Seafoam mild sulfur 32 × 2 64",
    "Brimstone hot sulfur 5 × 3 15",
    "Blush mild iron 14 × 2 28",
    "Rust hot iron 0 × 3 0",
    "Lagoon mild methane 12 × 2 24",
    "Orchid hot methane 1 × 3 3",
    "Colors with 6 or more 3 × 20 60",
  ]
  expect tab.texts(css(".total")) == ["194 points"]
  expect_fit(tab, ".story", [(640, 600), (620, 600), (600, 560), (700, 600)])
  expect_fit(tab, ".story", windows())
}

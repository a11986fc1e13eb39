// What fits where, in windows of every size. The summit's card takes a whole climb to reach, so
// summit.tests tries it with `expect_fit`.
import random
import test_tabs { BrowserTab, TestColor, css, open_tab, role, wait }
import ./playing {
  arrive_at, chip, counts, go_to_first_ledge, heat, hold, open_on_phone, run_out_of_steam, settings,
  shrink, start_climbing, start_on_phone,
}
import ./rules/water { Strain }

with test_tabs

// ---- The cards

// Windows of at least 320 by 450 or 568 by 250. A card is narrowest just after a change of layout,
// as when a window gets wider than it's tall, so these have both sides of each. The rest are drawn.
pub fn windows() -> List<(Int, Int)> {
  var sizes = List<(Int, Int)>(), rng = random.new(1)
  for width in [320, 450, 451, 522, 568, 600, 601, 800, 801] {
    for height in [250, 450, 520, 521, 800] { sizes.push((width, height)) }
  }

  for _ in 0..15 { sizes.push((320 + rng.below(800), 250 + rng.below(600))) }
  sizes.filter(((width, height)) => width >= 568 or height >= 450)
}

// Neither the card nor anything in it is cut off at the sides, and it doesn't scroll sideways.
pub fn expect_fit(tab: BrowserTab, card: Str, sizes: [(Int, Int)]) {
  for (width, height) in sizes {
    tab.resize(width, height)
    box = tab.bounding_box(css(card))
    fits = 0.0 <= box.x
      and box.x + box.width <= F64(width)
      and tab.bounding_boxes(css("{card} *"))
        .filter(part => part.height > 0.0)  // A dialog holds the window's empty list of toasts.
        .all(part => box.x <= part.x and part.x + part.width <= box.x + box.width)
    expect (width, height, fits, tab.overflows_horizontally(css("{card}, .about")))
      == (width, height, true, false)
  }
}

fn expect_name_and_start_in_sight(tab: BrowserTab, width: Int, height: Int) {
  card = tab.bounding_box(css(".story"))
  (name, start) = (tab.bounding_box(css("h1")), tab.bounding_box("Start climbing"))
  edges = [
    0.0, card.y, name.y, name.y + name.height, start.y, start.y + start.height,
    card.y + card.height, F64(height),
  ]
  expect (width, height, edges) == (width, height, edges.sorted_by(edge => edge.to_int_clamped()))
  expect start.y + start.height < card.y + card.height <= F64(height)
}

test "a small phone opens with the game's name and Start climbing in sight" {
  (width, height) = each((320, 450), (568, 250), (375, 550))
  tab = open_on_phone(width, height)
  expect_name_and_start_in_sight(tab, width, height)
}

test "in any window, the title's card opens with the name and Start climbing in sight, and fits" {
  set_time_limit(8m)
  tab = if each(false, true) { open_on_phone(320, 450) } else { open_tab("/") }
  for (width, height) in [(390, 740), (800, 360)] + windows() {
    tab.resize(width, height)
    expect_name_and_start_in_sight(tab, width, height)
    tab.reload()
    expect_name_and_start_in_sight(tab, width, height)
    expect_fit(tab, ".story", [(width, height)])
  }
}

test "in any window, the pause and a lost climb's card fit, even with the longest chimney's name" {
  set_time_limit(8m)
  tab = arrive_at("/?chimney=-9000000000000000000")
  tab.click("Start climbing")
  tab.press("p")
  expect_fit(tab, "dialog", windows())
  tab.press("p")
  shrink(tab)
  run_out_of_steam(tab)
  expect_fit(tab, ".story", windows())
}

// ---- The panels of a climb

// A browser's bars take up to a quarter of the screen, and leave any height. So this tries a range
// of windows, from the smallest phone's up, with widths on both sides of each change of layout.
test "the panels fit on any phone, either way up, and don't cover each other" {
  set_time_limit(120s)
  tab = start_on_phone()
  (widths, heights): (List<Int>, List<Int>) = each(
    ([320, 340, 375, 390, 430], [450, 520, 521, 560, 600, 800]),
    ([568, 600, 601, 640, 719, 720, 800, 932], [250, 280, 320, 360, 430]),
  )
  for width in widths {
    for height in heights {
      tab.resize(width, height)
      boxes = tab.bounding_boxes(css(".panel"))
      expect boxes.has(tab.bounding_box("Eat"))  // The pad's buttons are panels too.
      for i, box in boxes {
        fits = box.x >= 0.0
          and box.x + box.width <= F64(width)
          and box.y >= 0.0
          and box.y + box.height <= F64(height)
        is_clear = not boxes[..i].any(other => other.overlaps(box))
        expect (width, height, fits, is_clear) == (width, height, true, true)
      }
    }
  }
}

test "the six colors can be read on a small phone, and by a screen reader" {
  set_time_limit(4m)
  tab = start_on_phone(width: 375, height: 550)
  go_to_first_ledge(tab)
  hold(tab, ["shift", "space"], 10s)
  tab.press("2")
  expect (settings(tab), counts(tab)) == ("none six none none none none", "15! 7! 0 0 0 0")
  expect Strain.all[..3].map(strain => tab.name_of(chip(strain))) == [
    "Seafoam, 15 portions, enough for the bonus, spare none",
    "Brimstone, 7 portions, enough for the bonus, spare six",
    "Blush, 0 portions, spare none",
  ]

  for (width, height) in [(375, 550), (320, 450), (568, 250)] {
    tab.resize(width, height)
    panel = tab.bounding_box(css(".arms"))
    expect tab.bounding_boxes(css(".panel")).count(other => other.overlaps(panel)) == 1
    labels = tab.bounding_boxes(css(".chips .count, .chips .setting"))
    expect labels.size == 12
    for label in labels {
      expect labels.count(other => other.overlaps(label)) == 1 and label.height >= 12.0
      expect panel.x <= label.x and label.x + label.width <= panel.x + panel.width
      expect label.y + label.height <= panel.y + panel.height
    }

    for strain in Strain.all { expect not tab.overflows_horizontally(chip(strain)) }
  }
}

test "in the smallest windows, the Arms panel and the advice stay small, to leave the crab room" {
  set_time_limit(120s)
  tab = start_climbing()
  for (width, height, panel_width, advice_height) in [
    (320, 450, 150.5, 46.8), (568, 250, 184.0, 46.8),
  ] {
    tab.resize(width, height)
    panel = tab.bounding_box(css(".arms"))
    expect panel.width <= panel_width and panel.height <= 105.9
    expect tab.bounding_box(css(".advice-slot")).height <= advice_height
  }
}

test "the Arms panel leaves the height's label room at the top of its track" {
  set_time_limit(120s)
  tab = start_climbing()
  for (width, height) in [
    (320, 450), (568, 250), (601, 521), (601, 720), (1000, 521), (1280, 800),
  ] {
    tab.resize(width, height)
    (panel, label) = (tab.bounding_box(css(".arms")), tab.bounding_box(css(".height p")))
    highest = tab.bounding_box(css(".height")).y - label.height / 2.0
    expect (width, height, panel.y + panel.height <= highest) == (width, height, true)
  }
}

// Lingers on the title, so that the climb starts with the camera where a new player has it.
fn start_after_title(width: Int, height: Int) -> BrowserTab {
  tab = open_on_phone(width, height)
  wait(500ms)
  tab.click("Start climbing")
  tab
}

test "the small print after Heat is no larger than its label, and clear of the percentage" {
  set_time_limit(120s)
  tab = if each(true, false) { start_after_title(390, 664) } else { start_climbing() }
  hold(tab, ["left"], 1250ms)
  wait(2500ms)
  expect heat(tab) >= 10.0  // Both figures now have two digits.
  for (width, height) in [(320, 450), (390, 664), (568, 250), (932, 430), (1280, 800)] {
    tab.resize(width, height)
    (label, print) = (tab.bounding_box(css(".heat dt span")), tab.bounding_box(css(".heat small")))
    gap = tab.bounding_boxes(css(".heat dd"))[0].x - (print.x + print.width)
    expect (width, print.height <= label.height, gap > 6.0) == (width, true, true)
  }
}

// ---- The advice

// The crab is all one piece, and taller than the advice. So if the advice covers any of it, there's
// ivory under the advice's top or one of its sides.
fn advice_covers_crab(tab: BrowserTab) -> Bool {
  box = tab.bounding_box(css(".advice"))
  top = List.filled_by(box.width.to_int_clamped() / 3, i => (3.0 * F64(i), 0.0))
  side = List.filled_by(box.height.to_int_clamped() / 3, i => 3.0 * F64(i))
  (top + side.map(y => (0.0, y)) + side.map(y => (box.width, y))).any(((x, y)) => {
    TestColor { r, g, b, .. } = tab.color_at(css("canvas"), box.x + x, box.y + y)
    r > 200 and 5 <= r - g <= 25 and 12 <= g - b <= 30
  })
}

test "at the start on an upright phone, the advice covers neither the crab nor a panel" {
  set_time_limit(120s)
  (width, height) = each((320, 450), (375, 550), (390, 664))
  tab = start_after_title(width, height)
  wait(3s)
  expect not advice_covers_crab(tab)
  advice = tab.bounding_box(css(".advice"))
  expect not tab.bounding_boxes(css(".panel:not(.advice)")).any(other => other.overlaps(advice))
  expect advice.y + advice.height <= F64(height) and not tab.overflows_horizontally(css(".advice"))
  expect tab.texts(role(:status))
    .has("Too cold to grow here. Get nearer the plume, or wait for the current.")
}

test "in no frame does the advice cover the crab, as it walks, climbs, reaches down and falls" {
  set_time_limit(4m)
  (width, height) = each((568, 250), (320, 450), (430, 521), (640, 280), (720, 320), (932, 430))
  tab = start_after_title(width, height)
  slot = tab.bounding_box(css(".advice-slot"))
  var has_fallen = false
  for (key, frames, is_reaching) in [
    ("shift", 2, false),
    ("left", 2, true),
    ("shift", 4, true),
    ("up", 12, false),
    ("down", 3, true),
    ("up", 14, true),
  ] {
    if is_reaching {
      tab.point_at(css("canvas"), F64(width) / 2.0, F64(height) / 2.0)
      tab.pointer_down()
      tab.point_at(css("canvas"), F64(width) / 4.0, F64(height) - 1.0)
    }

    for frame in 0..frames {
      hold(tab, [key], 250ms)
      expect (key, frame, advice_covers_crab(tab)) == (key, frame, false)
      expect tab.bounding_box(css(".advice-slot")) == slot  // Or the camera would bob.
      has_fallen = has_fallen or tab.has_text(css(".advice"), "Whoops!")
    }

    if is_reaching { tab.pointer_up() }
  }

  expect has_fallen
}

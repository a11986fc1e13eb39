// What a meal takes and gives on the page. Its crumbs are in canvas.tests, and its tones in
// chimes.tests.
import test_tabs { BrowserTab, css, wait }
import ./playing {
  balance, counts, energy, hold, meters, portions, settings, start_dancing, start_on_first_ledge,
}

with test_tabs

// An arm's patches from the shoulder, each root first, with S for Seafoam and B for Brimstone. A
// marked portion is in lower case.
fn arm(tab: BrowserTab, side: Str) -> Text {
  List
    .filled_by(8, i => {
      patch = ".patch:nth-child({if side == "left" { 8 - i } else { 9 + i }})"
      List
        .filled_by(tab.count(css("{patch} i")), place => {
          classes = tab.attribute(css("{patch} i:nth-child({place + 1})"), "class") else ""
          letter = if classes.contains("seafoam") {
            "S"
          } else if classes.contains("brimstone") {
            "B"
          } else {
            "?"
          }

          if classes.contains("marked") { letter.lower_ascii() } else { letter }
        })
        .join("")
    })
    .join(",")
}

// ---- The player presses Eat.

test "waving grows the portions that the chart shows, and eating moves them to the energy" {
  set_time_limit(120s)
  tab = start_on_first_ledge()
  hold(tab, ["shift", "space"], 10s)
  (grown, before) = (portions(tab), energy(tab))
  expect grown > 16.0
  expect F64(tab.count(css(".patch .strain-seafoam, .patch .strain-brimstone"))) == grown

  // A key that's held down takes only one mouthful.
  tab.key_down("e")
  tab.key_repeat("e")
  tab.key_up("e")
  expect (portions(tab), energy(tab)) == (grown - 8.0, before + 8.0)
  tab.press("shift+e")
  expect (portions(tab), energy(tab)) == (grown - 16.0, before + 16.0)
  expect F64(tab.count(css(".patch i"))) == grown - 16.0
}

test "with nothing spared, a meal takes the marked tips, and Brimstone drops below six" {
  set_time_limit(120s)
  tab = start_dancing()
  expect (energy(tab), counts(tab)) == (30.0, "15! 7! 0 0 0 0")
  expect (arm(tab, "left"), arm(tab, "right")) == ("Sss,Sbs,Sbs,Sb,Bb,SB,B,", ",,,,S,S,SS,SS")
  tab.press("e")
  expect (energy(tab), counts(tab)) == (38.0, "11! 3 0 0 0 0")
  expect arm(tab, "left").upper_ascii() == "S,S,S,S,B,SB,B,"
}

test "with all Brimstone spared, meals take the Seafoam from around it, until Eat is dim" {
  set_time_limit(120s)
  tab = start_dancing()
  for key in ["2", "2"] { tab.press(key) }
  expect settings(tab) == "none all none none none none"
  expect (arm(tab, "left"), arm(tab, "right")) == ("Sss,sBs,sBs,sB,BB,sB,B,", ",,,,S,S,SS,SS")
  tab.press("e")
  expect energy(tab) == 38.0 and tab.texts("Eat") == ["Eat 7 E"] and tab.is_enabled("Eat")
  expect (arm(tab, "left"), arm(tab, "right")) == ("s,B,B,B,BB,B,B,", ",,,,s,s,ss,ss")
  for _ in 0..2 {
    tab.press("e")
    expect (energy(tab), counts(tab)) == (45.0, "0 7! 0 0 0 0") and tab.is_disabled("Eat")
    expect (arm(tab, "left"), arm(tab, "right")) == (",B,B,B,BB,B,B,", ",,,,,,,")
  }
}

test "with six of each spared, meals leave just six of each" {
  set_time_limit(120s)
  tab = start_dancing()
  for key in ["1", "2"] { tab.press(key) }
  expect (arm(tab, "left"), arm(tab, "right")) == ("Sss,Sbs,sBs,sB,BB,sB,B,", ",,,,S,S,SS,SS")
  tab.press("e")
  expect (energy(tab), counts(tab)) == (38.0, "8! 6! 0 0 0 0")
  expect (arm(tab, "left"), arm(tab, "right")) == ("S,S,B,B,BB,B,B,", ",,,,S,S,Ss,Ss")
  tab.press("e")
  expect (energy(tab), counts(tab)) == (40.0, "6! 6! 0 0 0 0")
}

// ---- The crab eats by itself.

test "a dancing crab eats by itself each time that its energy runs out, and keeps its grip" {
  set_time_limit(6m)
  tab = start_dancing()
  wait(10s)
  expect energy(tab) == 17.0 and tab.texts(css(".advice")) == ["That's the spot. Keep dancing!"]
  wait(12s)
  expect (energy(tab), counts(tab)) == (2.0, "47! 14! 0 0 0 0")
  wait(1s)
  expect (energy(tab), counts(tab)) == (8.0, "42! 12! 0 0 0 0")
  wait(17s)
  expect (energy(tab), counts(tab), balance(tab)) == (2.0, "57! 11! 0 0 0 0", 100.0)
}

test "the crab's own meal waits out a pause, and E still gives it another" {
  set_time_limit(4m)
  tab = start_dancing()
  wait(22750ms)
  tab.press("p")
  expect (energy(tab), counts(tab)) == (1.0, "47! 14! 0 0 0 0")
  wait(5s)
  expect (energy(tab), counts(tab)) == (1.0, "47! 14! 0 0 0 0")
  tab.press("p")
  wait(250ms)
  expect (energy(tab), counts(tab)) == (8.0, "42! 12! 0 0 0 0")
  tab.press("e")
  expect (energy(tab), counts(tab)) == (16.0, "35! 11! 0 0 0 0")
}

test "a climbing crab eats all that it has, and only then runs out of steam" {
  set_time_limit(4m)
  tab = start_dancing()
  for key in ["shift", "space"] { tab.key_up(key) }
  for key in ["up", "right"] { tab.key_down(key) }
  wait(11s)
  expect (meters(tab), energy(tab), counts(tab)) == (5.3, 8.0, "11! 3 0 0 0 0")
  expect tab.texts(css(".advice")) == ["Clinging to bare rock is tiring. Stop on a free ledge."]
  wait(5500ms)
  expect (energy(tab), portions(tab)) == (7.0, 0.0)
  wait(2500ms)
  expect tab.is_visible("Out of steam") and tab.is_visible("You were 8.4 m up, of 15 m.")
}

// ---- All the food is spared.

test "a crab that's running low is told to spare less, but only until it does" {
  set_time_limit(4m)
  tab = start_dancing()
  for key in ["1", "1", "2", "2"] { tab.press(key) }
  wait(9s)
  expect (energy(tab), counts(tab)) == (19.0, "31! 11! 0 0 0 0")
  expect tab.texts(css(".advice"))
    == ["You're running low, and all your food is spared. Spare less!"]
  tab.press("1")
  wait(1s)
  expect (energy(tab), counts(tab)) == (17.0, "33! 11! 0 0 0 0")
  expect tab.texts(css(".advice")) == ["That's the spot. Keep dancing!"]
}

test "a crab with no energy and only spared food hasn't lost, and is told to spare less" {
  set_time_limit(4m)
  tab = start_dancing()
  for key in ["1", "1", "2", "2"] { tab.press(key) }
  wait(23s)
  expect counts(tab) == "48! 14! 0 0 0 0"
  wait(2s)
  expect (energy(tab), counts(tab)) == (0.0, "48! 13! 0 0 0 0") and tab.is_disabled("Eat")
  tab.press("e")
  expect (energy(tab), counts(tab)) == (0.0, "48! 13! 0 0 0 0")
  expect tab.texts(css(".advice")) == ["Too weak to climb, wave or grip. Pause, and spare less!"]

  tab.press("2")
  tab.press("e")
  expect (energy(tab), counts(tab)) == (8.0, "48! 5 0 0 0 0")
}

test "a crab with no energy leaves spared food, and food that's freed in a pause until that ends" {
  set_time_limit(4m)
  tab = start_dancing()
  for key in ["1", "1", "2", "2"] { tab.press(key) }
  wait(25s)
  expect (energy(tab), counts(tab)) == (0.0, "48! 13! 0 0 0 0")
  expect tab.texts(css(".advice")) == ["Too weak to climb, wave or grip. Pause, and spare less!"]
  for key in ["p", "2"] { tab.press(key) }
  wait(1s)
  expect (energy(tab), counts(tab)) == (0.0, "48! 13! 0 0 0 0")
  for key in ["2", "p"] { tab.press(key) }
  wait(250ms)
  expect (energy(tab), counts(tab)) == (7.0, "48! 6! 0 0 0 0")
}

import test_tabs { css, role, wait }
import ./playing {
  balance, energy, hold, lit, meters, portions, shrink, start_climbing, start_on_first_ledge,
}

with test_tabs

test "nothing changes during a pause, even if the player tries to eat" {
  set_time_limit(120s)
  tab = start_on_first_ledge()
  hold(tab, ["space"], 5s)
  expect portions(tab) > 0.0
  tab.click("Pause")
  before = tab.texts(css(".gauges, .arms, .height"))
  tab.press("e")
  hold(tab, ["up"], 2s)
  tab.click("Keep climbing")
  expect tab.texts(css(".gauges, .arms, .height")) == before

  // The focus is back on the Pause button, but Space still waves.
  hold(tab, ["space"], 500ms)
  expect not tab.is_visible("Paused")
}

test "the same key pauses and goes on, and a key that's let go meanwhile doesn't stick" {
  set_time_limit(120s)
  tab = start_climbing()
  key = each("p", "escape")
  tab.key_down("up")
  wait(1s)
  tab.press(key)
  expect tab.is_visible("Paused")
  tab.key_up("up")
  tab.press(key)
  wait(1s)
  expect not tab.is_visible("Paused") and meters(tab) == 0.4
}

test "leaving the tab pauses the climb, which can then be started over" {
  set_time_limit(120s)
  tab = start_on_first_ledge()
  tab.hide()
  wait(1m)
  tab.show()
  tab.click("Start over")
  expect (meters(tab), energy(tab)) == (0.0, 50.0)
}

test "the sound can be muted, and stays so after a reload" {
  tab = start_climbing()
  tab.press("m")
  tab.reload()
  tab.click("Start climbing")
  tab.click("Unmute")
  expect tab.is_visible("Mute")
}

// The other tests have 4 frames a second, and each of those is a whole number of steps.
test "the crab climbs as fast at any usual frame rate, and a stalled page loses only a moment" {
  set_time_limit(120s)
  (frames_a_second, height) = each((60, 0.8), (30, 0.8), (1, 0.2))
  tab = start_climbing()
  shrink(tab)
  tab.set_frame_rate(frames_a_second)
  wait(500ms)  // A wait ends with a frame, so the next has to end on a whole second.
  hold(tab, ["up"], 2s)
  expect meters(tab) == height
}

test "P pauses while the crab is gripping" {
  tab = start_climbing()
  tab.key_down("shift")
  tab.press("p")
  expect tab.is_visible("Paused")
}

test "holding Escape a little too long doesn't end the pause" {
  tab = start_climbing()
  tab.key_down("escape")
  tab.key_repeat("escape")
  expect tab.is_visible("Paused")
}

test "P goes on after a click on the pause's text" {
  tab = start_climbing()
  tab.press("p")
  tab.click(css("dialog h2"))
  tab.press("p")
  expect not tab.is_visible("Paused")
}

test "each press of a pause key counts once, however long it's held and wherever the focus is" {
  set_time_limit(120s)
  tab = start_climbing()
  shrink(tab)
  key = each("p", "escape")
  for is_gripping in [false, true] {
    if is_gripping { tab.key_down("shift") }
    for place in ["Keep climbing", "Start over", css("dialog")] {
      for is_paused in [true, false] {
        tab.key_down(key)
        for _ in 0..3 {
          expect tab.is_visible("Paused") == is_paused
          tab.key_repeat(key)
        }

        tab.key_up(key)
        if is_paused { tab.focus(place) }
        tab.press("ctrl+p")  // This is the browser's.
        expect tab.is_visible("Paused") == is_paused
      }
    }
  }
}

test "a crab that grips through a pause stays on its ledge" {
  set_time_limit(120s)
  tab = start_on_first_ledge()
  tab.resize(400, 600)
  grip = each("shift", "shift during the pause", "finger")
  if grip == "shift" { tab.key_down("shift") }
  if grip == "finger" { tab.finger_down("Grip", 30.0, 30.0) }
  tab.press("p")
  if grip == "shift during the pause" { tab.key_down("shift") }
  tab.press("p")
  hold(tab, ["space"], 10s)
  expect (meters(tab), balance(tab), lit(tab)) == (1.0, 100.0, ["Grip"])
}

test "what's let go during a pause or in another tab is no longer held" {
  set_time_limit(120s)
  tab = start_on_first_ledge()
  for key in ["shift", "space"] { tab.key_down(key) }
  tab.press("p")
  tab.key_repeat("space")
  tab.key_up("space")
  expect tab.is_visible("Paused")
  tab.press("p")
  expect lit(tab) == ["Grip"]

  // The page never hears of a Shift that's let go in another tab.
  tab.hide()
  tab.show()
  tab.click("Keep climbing")
  expect lit(tab) == []
}

test "Escape pauses while Pause's tooltip is up" {
  set_time_limit(120s)
  tab = start_climbing()
  tab.hover("Pause")
  wait(500ms)
  expect tab.is_visible(role(:tooltip))
  tab.press("escape")
  expect tab.is_visible("Paused")
}

test "each shortcut works at its first press, whichever tooltip is up and whatever brought it up" {
  set_time_limit(4m)
  tab = start_climbing()
  tab.resize(400, 600)
  tab.set_frame_rate(1)
  is_pointed_at = each(true, false)
  for button in [css(".tools button:first-child"), css(".tools button:last-child")] {
    for (key, result) in [("escape", "Paused"), ("p", "Paused"), ("m", "Unmute")] {
      tab.click(css("canvas"))
      if is_pointed_at {
        tab.hover(button)
      } else {
        while not tab.is_focused(button) { tab.press("tab") }
      }

      wait(500ms)
      expect tab.is_visible(role(:tooltip))
      tab.press(key)
      expect (key, tab.is_visible(result)) == (key, true)
      wait(500ms)
      tab.press(key)
      expect (key, tab.is_visible(result)) == (key, false)
    }
  }
}

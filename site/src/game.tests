// How a climb's time passes, in pauses and in frames.
import test_tabs { TestColor, css, wait }
import ./playing { energy, hold, meters, portions, shrink, start_climbing, start_on_first_ledge }

with test_tabs

test "nothing changes during a pause, even if the player tries to eat" {
  set_time_limit(120s)
  tab = start_on_first_ledge()
  hold(tab, ["space"], 5s)
  expect portions(tab) > 0.0
  tab.click("Pause")
  before = tab.texts(css(".gauges, .arms, .height"))
  tab.press("e")
  hold(tab, ["up"], 2s)
  tab.click("Keep climbing")
  expect tab.texts(css(".gauges, .arms, .height")) == before

  // The focus is back on the Pause button, but Space still waves.
  hold(tab, ["space"], 500ms)
  expect not tab.is_visible("Paused")
}

test "leaving the tab pauses the climb, which can then be started over" {
  set_time_limit(120s)
  tab = start_on_first_ledge()
  tab.hide()
  wait(1m)
  tab.show()
  tab.click("Start over")
  expect (meters(tab), energy(tab)) == (0.0, 50.0)
}

// Holds a pointer in the water while the crab climbs, and returns what the gauges and the canvas
// then show. The camera is on the move, and the arms' aim depends on it.
fn climb_and_reach(pause: Duration?) -> (List<Text>, List<TestColor>) {
  tab = start_climbing()
  tab.resize(400, 600)
  tab.point_at(css("canvas"), 100.0, 300.0)
  tab.pointer_down()
  tab.key_down("up")
  for _ in 0..3 {
    wait(1s)
    time = pause else continue
    tab.press("p")
    wait(time)
    tab.press("p")
  }

  wait(250ms)
  row = List.filled_by(40, i => tab.color_at(css("canvas"), 10.0 * F64(i), 300.0))
  shown = (tab.texts(css(".gauges, .arms, .height")), row)
  tab.close()
  shown
}

test "a climb with pauses in it comes out just as one with none" {
  set_time_limit(120s)
  expect climb_and_reach(1s) == climb_and_reach(none)
}

// The other tests have 4 frames a second, and each of those is a whole number of steps.
test "the crab climbs as fast at any usual frame rate, and a stalled page loses only a moment" {
  set_time_limit(120s)
  (frames_a_second, height) = each((60, 0.8), (30, 0.8), (1, 0.2))
  tab = start_climbing()
  shrink(tab)
  tab.set_frame_rate(frames_a_second)
  wait(500ms)  // A wait ends with a frame, so the next has to end on a whole second.
  hold(tab, ["up"], 2s)
  expect meters(tab) == height
}

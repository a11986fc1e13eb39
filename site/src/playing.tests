// Helpers for the page's tests.
import test_tabs { BrowserTab, css, open_blank_tab, wait }
import ./rules/climb { Climb, advance_for, careful_intent }
import ./rules/climber { Intent }
import ./rules/sparing { Sparing }
import ./rules/water { Strain }

// Frames are slow to draw in a test, so this asks for few.
pub fn slow_tab() -> BrowserTab {
  tab = open_blank_tab()
  tab.set_frame_rate(4)
  tab
}

// A small canvas is quicker to draw. This one is too small for the pad, so play it by the keys.
pub fn shrink(tab: BrowserTab) { tab.resize(320, 320) }

pub fn start_climbing() -> BrowserTab {
  tab = slow_tab()
  tab.visit("/?chimney=1")
  tab.click("Start climbing")
  wait(500ms)
  tab
}

pub fn open_on_phone(width: Int, height: Int) -> BrowserTab {
  tab = slow_tab()
  tab.add_touch_screen()
  tab.resize(width, height)
  tab.visit("/?chimney=1")
  tab
}

pub fn start_on_phone(width: Int = 390, height: Int = 800) -> BrowserTab {
  tab = open_on_phone(width, height)
  tab.tap("Start climbing")
  wait(500ms)
  tab
}

pub fn hold(tab: BrowserTab, keys: [Str], time: Duration) {
  for key in keys { tab.key_down(key) }
  wait(time)
  for key in keys { tab.key_up(key) }
}

pub fn tap_with(tab: BrowserTab, finger: Int, target: Str) {
  tab.finger_down(target, 20.0, 10.0, finger: finger)
  tab.finger_up(finger: finger)
}

// Loses a climb that has just begun, by going up the bare rock without feeding.
pub fn run_out_of_steam(tab: BrowserTab) {
  hold(tab, ["up", "right"], 19s)
  expect tab.is_visible("Out of steam")
}

// How far across the canvas the player's shell is drawn, while it's on the seabed.
pub fn shell_x(tab: BrowserTab) -> F64 {
  ivory = List.filled_by(40, i => 700.0 + 10.0 * F64(i)).filter(x => {
    color = tab.color_at(css("canvas"), x, 558.0)
    color.r > 235 and color.b > 170
  })

  ivory.sum() / F64(ivory.size)
}

// The number that the first match begins with.
fn figure(tab: BrowserTab, selector: Str) -> F64 {
  text = tab.texts(css(selector))[0]
  text.cut(' ').0.replace("%", "").to_float() else panic("{selector} has no number")
}

pub fn energy(tab: BrowserTab) -> F64 { figure(tab, ".energy dd") }
pub fn heat(tab: BrowserTab) -> F64 { figure(tab, ".heat dd") }
pub fn balance(tab: BrowserTab) -> F64 { figure(tab, ".balance dd") }
pub fn portions(tab: BrowserTab) -> F64 { figure(tab, ".arms b") }
pub fn meters(tab: BrowserTab) -> F64 { figure(tab, ".height b") }

// The crab starts below a ledge. This climbs to it, and sidesteps toward the plume.
pub fn go_to_first_ledge(tab: BrowserTab) {
  hold(tab, ["up"], 2500ms)
  hold(tab, ["left"], 250ms)
}

pub fn start_on_first_ledge() -> BrowserTab {
  tab = start_climbing()
  go_to_first_ledge(tab)
  tab
}

// This grows 15 Seafoam and 7 Brimstone, and leaves Shift and Space down.
pub fn start_dancing() -> BrowserTab {
  tab = start_on_first_ledge()
  tab.resize(320, 450)  // The smallest upright window that has room for the pad
  for key in ["shift", "space"] { tab.key_down(key) }
  wait(10s)
  tab
}

// A color's button in the Arms panel, and in the pause's list.
pub fn chip(strain: Strain) -> Text { css(".chips .strain-{strain.name}") }
pub fn row(strain: Strain) -> Text { css(".rows .strain-{strain.name}") }

// Each color's count in the Arms panel, with a ! if it's ticked.
pub fn counts(tab: BrowserTab) -> Text {
  Strain.all
    .map(strain => {
      count = ".chips .strain-{strain.name} .count"
      tab.texts(css(count))[0] + "!".repeat(tab.count(css("{count}.reached svg")))
    })
    .join(" ")
}

pub fn settings(tab: BrowserTab) -> Text { tab.texts(css(".chips .setting")).join(" ") }

pub const nothing_spared = "none none none none none none"

// The controls that the pad shows as held.
pub fn lit(tab: BrowserTab) -> List<Text> {
  var names = List<Text>()
  for arrow in ["left", "right", "up", "down"] {
    if tab.count(css(".{arrow}.held")) == 1 { names.push(arrow) }
  }

  for button in ["Wave", "Grip"] {
    if tab.count(css(".held[aria-label={button}]")) == 1 { names.push(button) }
  }

  names
}

fn keys_for(intent: Intent) -> List<Text> {
  [
    ("left", intent.heading.x < 0.0),
    ("right", intent.heading.x > 0.0),
    ("up", intent.heading.y > 0.0),
    ("space", intent.is_waving),
    ("shift", intent.is_gripping),
  ]
    .filter(((_, is_held)) => is_held)
    .map(((key, _)) => "{key}")
}

// Plays the careful player's moves on the page and on the bare rules side by side, a frame at a
// time, and returns the rules' climb. `sparing` is what the page has been told to spare. With
// `ends_on_stick`, a finger on a phone's stick makes the last move, and is left there.
pub fn climb_to_summit(
  tab: BrowserTab,
  sparing: Sparing = Sparing(),
  presses_eat: Bool = true,
  ends_on_stick: Bool = false,
) -> Climb {
  var climb = Climb(1), held = List<Text>()
  advance_for(edit climb, Intent {}, 500ms)
  shrink(tab)
  while climb.outcome is none {
    if presses_eat and climb.player.crab.farm.energy < 5 {
      _ = climb.eat(sparing)
      tab.press("e")
      expect energy(tab) == F64(climb.player.crab.farm.energy)
      expect portions(tab) == F64(climb.player.crab.farm.portions())
    }

    intent = careful_intent(climb)
    advance_for(edit climb, intent, 250ms, sparing: sparing)
    var keys = keys_for(intent)
    if ends_on_stick and climb.outcome is not none {
      tab.resize(390, 800)
      tab.finger_down(css(".stick"), 60.0, 30.0)
      keys = []
    }

    for key in held.filter(key => not keys.has(key)) { tab.key_up(key) }
    for key in keys.filter(key => not held.has(key)) { tab.key_down(key) }
    held = keys
    wait(250ms)
  }

  if not ends_on_stick { tab.resize(1280, 800) }
  climb
}

// Opens `address`, with one other page behind it.
pub fn arrive_at(address: Str) -> BrowserTab {
  tab = slow_tab()
  shrink(tab)
  tab.visit("/?before")
  tab.visit(address)
  tab
}

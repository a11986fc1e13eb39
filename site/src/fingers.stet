// A finger presses only what it went down on, and at most once. Left to itself, the browser ends a
// lone touch with a click on whatever is there by then, and makes no click while two are down.
//
// This goes by touch events, since there are no pointer events beside a finger that has scrolled.
import browser
import ./game
import ./rules/vector { Vector }

// A tap ends within this many of the screen's pixels of where it began.
const tap_slack = 20.0

// The second half of a double tap begins within this time, and this many pixels, of the first.
const double_tap_time = 500ms
const double_tap_slack = 40.0

// A pinch can end a hair short of all the way out. Up to this zoom, only the margins are lost.
const least_zoom = 1.01

// While the page is zoomed in, a pinch anywhere on it is the browser's.
pub var is_zoomed = false

// A finger as it went down, at `start` on the screen and `place` in the page, over `covered`.
data Finger { start: Vector, place: Vector, covered: Element, zoom: F64? }

// The fingers that may yet press something, by their touches' ids.
var fingers = Map<Int, Finger>()
var last_touched: Element? = none

// The finger that last tapped, and when it lifted.
var last_tap: (Finger, MonotonicTime)? = none

// Whether the latest finger to go down joined others. Then the browser makes no click for any.
var is_multitouch = false

pub fn listen() {
  window.on_touchstart(event => put_down(event), capture: true)
  window.on_touchend(event => lift(event), capture: true)

  // The browser has taken the fingers, as for a scroll or a pinch.
  window.on_pointercancel(_ => forget(), capture: true)
}

// The window doesn't hear a finger lift from something that has since been removed. Only a lone
// finger makes a click, so it's enough to follow the latest.
task hear_lift_from_removed {
  restart on @last_touched

  part = @last_touched else return
  part.on_touchend(event => if not part.is_connected { prevent_click(event) })
}

// A finger that was down before a card or the pause opened presses nothing when it lifts.
task forget_when_covered {
  run while not game.is_playing
  restart on game.phase

  forget()
}

// After this, the fingers that are down press nothing when they lift.
fn forget() { @fingers = Map() }

task follow_zoom {
  viewport = window.visual_viewport else return
  loop {
    @is_zoomed = viewport.scale > least_zoom
    _ = await viewport.next_resize()
  }
}

// A button counts as one thing, whichever of its parts is touched.
fn thing_at(place: Vector) -> Element? {
  part = try document.element_from_point(place.x, place.y)
  part.closest("button, a") else part
}

fn on_screen(touch: Touch) -> Vector { Vector(touch.screen_x, touch.screen_y) }

fn zoom() -> F64? { window.visual_viewport?.scale }

fn Finger.is_on_same_thing(self) -> Bool { @covered.is_same_node(thing_at(@place)) }

fn Finger.is_tap(self, end: Touch) -> Bool {
  (on_screen(end) - @start).length() <= tap_slack and zoom() == @zoom and @is_on_same_thing()
}

// Whether a finger that goes down now is the rest of a double tap, on something that has taken the
// place of what the first half pressed.
fn is_stray_repeat(place: Vector) -> Bool {
  (first, lifted) = @last_tap else return false
  Clock.monotonic() - lifted < double_tap_time
    and (place - first.place).length() <= double_tap_slack
    and not first.is_on_same_thing()
}

fn put_down(event: TouchEvent) {
  @is_multitouch = event.touches.size > 1
  for touch in event.changed_touches {
    @fingers.retain((id, _) => id != touch.identifier)
    @last_touched = touch.target.as<Element>()
    place = Vector(touch.client_x, touch.client_y)
    if is_stray_repeat(place) { continue }
    covered = thing_at(place) else continue
    @fingers[touch.identifier] = Finger { start: on_screen(touch), place, covered, zoom: zoom() }
  }
}

fn lift(event: TouchEvent) {
  for touch in event.changed_touches {
    if @is_multitouch { prevent_click(event) }
    if @fingers.swap_remove(touch.identifier) is some(finger) and finger.is_tap(touch) {
      @last_tap = (finger, Clock.monotonic())
      if @is_multitouch { click(touch) }
    } else {
      prevent_click(event)
    }
  }
}

// The end of a scroll can't be prevented, and makes no click.
fn prevent_click(end: TouchEvent) {
  if end.cancelable { end.prevent_default() }
}

// Makes the click that a lone finger would have. Its count of 1 tells it from a screen reader's.
action click(touch: Touch) {
  overlap if running

  button = touch.target.as<Element>()?.closest("button, a") else return
  _ = await button.dispatch_event(
    MouseEvent(
      "click",
      bubbles: true,
      cancelable: true,
      detail: 1,
      client_x: touch.client_x,
      client_y: touch.client_y,
    )
  )
}

// A button that counts as soon as a pointer goes down on it, and ignores the click that follows. A
// screen reader or a key sends only a click, and that one has a count of 0.
pub view InstantButton(children: view(), on.press, ...button) {
  <button
    tabindex="-1"
    on.pointerdown={if counts_as_press(event) { on.press() }}
    on.click={if event.click_count == 0 { on.press() }}
    ...
  >
    children()
  </button>
}

fn counts_as_press(event: PointerEvent) -> Bool {
  event.button == 0
    and not (event.touch and is_stray_repeat(Vector(event.client_x, event.client_y)))
}

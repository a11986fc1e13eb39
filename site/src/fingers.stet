// A finger presses only what it went down on. Left to itself, the browser ends a touch with a click
// on whatever is there by then.
import browser
import ./rules/vector { Vector }

// `place` is where in the page it went down, and `covered` is what was there.
data Finger { place: Vector, covered: Element }

// The fingers that may yet press something, by their touches' ids.
var fingers = Map<Int, Finger>()
var last_touched: Element? = none

pub fn listen() {
  window.on_touchstart(event => put_down(event), capture: true)
  window.on_touchend(event => lift(event), capture: true)
}

// The window doesn't hear a finger lift from something that has since been removed. Only a lone
// finger makes a click, so it's enough to follow the latest.
task hear_lift_from_removed {
  restart on @last_touched

  part = @last_touched else return
  part.on_touchend(event => if not part.is_connected { prevent_click(event) })
}

// After this, the fingers that are down press nothing when they lift.
pub fn forget() { @fingers = Map() }

// A button counts as one thing, whichever of its parts is touched.
fn thing_at(place: Vector) -> Element? {
  part = try document.element_from_point(place.x, place.y)
  part.closest("button, a") else part
}

fn Finger.is_on_same_thing(self) -> Bool { @covered.is_same_node(thing_at(@place)) }

fn put_down(event: TouchEvent) {
  for touch in event.changed_touches {
    @fingers.retain((id, _) => id != touch.identifier)
    @last_touched = touch.target.as<Element>()
    place = Vector(touch.client_x, touch.client_y)
    if thing_at(place) is some(covered) { @fingers[touch.identifier] = Finger { place, covered } }
  }
}

fn lift(event: TouchEvent) {
  for touch in event.changed_touches {
    is_tap = @fingers.swap_remove(touch.identifier) is some(finger) and finger.is_on_same_thing()
    if not is_tap { prevent_click(event) }
  }
}

// The end of a scroll can't be prevented, and makes no click.
fn prevent_click(end: TouchEvent) {
  if end.cancelable { end.prevent_default() }
}

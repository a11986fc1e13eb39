// What the player is holding down, with keys and with pointers.
import browser
import ./draw/camera { Camera }
import ./rules/climber { Intent }
import ./rules/vector { Vector }

pub type Control = left | right | up | down | wave | grip

// A pointer can hold a pixel of the canvas, the stick or a button. The stick's rim is 1 from its
// middle.
pub type Hold = water(Vector) | stick(Vector) | button(Control)

fn Hold.works(self, control: Control) -> Bool {
  match (self, control) {
    (:water(_), :wave) => true
    (:stick(push), :left) => push.x < -0.3
    (:stick(push), :right) => push.x > 0.3
    (:stick(push), :down) => push.y < -0.3
    (:stick(push), :up) => push.y > 0.3
    (:button(held), _) => held == control
    else => false
  }
}

// These go by each key's code and each pointer's id, so that letting go of one leaves the rest.
var keys = Map<Text, Control>()
var pointers = Map<Int, Hold>()

// A pointer may be let go anywhere, even over the pause, so this listens at the window.
pub fn listen() {
  window.on_pointerup(event => release_pointer(event.pointer_id), capture: true)
  window.on_pointercancel(event => release_pointer(event.pointer_id), capture: true)

  // The page hears nothing while the browser's own menu is open.
  window.on_contextmenu(event => if not event.default_prevented { release_all() })
}

pub fn hold_key(code: Str, control: Control) { @keys[code] = control }

pub fn is_key_held(code: Str) -> Bool { @keys.has(code) }

pub fn release_keys(is_let_go: fn(Str) -> Bool) { @keys.retain((code, _) => not is_let_go(code)) }

pub fn in_water(event: PointerEvent) -> Hold { :water(Vector(event.x, event.y)) }

pub fn on_stick(event: PointerEvent) -> Hold {
  :stick(Vector(2.0 * event.x / event.width - 1.0, 1.0 - 2.0 * event.y / event.height))
}

pub fn hold_pointer(event: PointerEvent, hold: Hold) {
  if event.button == 0 { @pointers[event.id] = hold }
}

pub fn move_pointer(event: PointerEvent, hold: Hold) {
  if @pointers.has(event.id) { @pointers[event.id] = hold }
}

fn release_pointer(pointer: Int) { @pointers.retain((id, _) => id != pointer) }

pub fn release_all() {
  @keys = Map()
  @pointers = Map()
}

pub fn is_held(control: Control) -> Bool {
  @keys.any((_, held) => held == control) or @pointers.any((_, hold) => hold.works(control))
}

fn axis(backward: Control, forward: Control) -> F64 {
  (if is_held(forward) { 1.0 } else { 0.0 }) - (if is_held(backward) { 1.0 } else { 0.0 })
}

fn held_pixel() -> Vector? {
  for _, hold in @pointers {
    if hold is :water(pixel) { return pixel }
  }

  none
}

// `body` is where the player's crab is.
pub fn intent(camera: Camera, body: Vector) -> Intent {
  Intent {
    heading: Vector(axis(:left, :right), axis(:down, :up)),
    target: held_pixel().map(pixel => camera.place_at(pixel) - body),
    is_waving: is_held(:wave),
    is_gripping: is_held(:grip),
  }
}

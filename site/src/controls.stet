// What the player is holding down.
import ./draw/camera { Camera }
import ./rules/climber { Intent }
import ./rules/vector { Vector }

pub type Control = left | right | up | down | wave | grip

// Keys go by where they are, so that WASD is the same shape on any keyboard.
table control_for(code: Str) -> Control? {
  "ArrowLeft" or "KeyA"       => :left
  "ArrowRight" or "KeyD"      => :right
  "ArrowUp" or "KeyW"         => :up
  "ArrowDown" or "KeyS"       => :down
  "Space"                     => :wave
  "ShiftLeft" or "ShiftRight" => :grip
  else                        => none
}

var keys = Set<Text>()

// The pixel of the canvas that each pointer is pressing. The arms go to the first.
var presses = Map<Int, Vector>()

pub fn key_down(event: KeyEvent) {
  if event.ctrl or event.meta or event.alt or control_for(event.code) is none { return }
  event.prevent_default()
  @keys.add(event.code)
}

pub fn key_up(event: KeyEvent) {
  // Otherwise letting go of Space would press whichever button has the focus.
  if @keys.has(event.code) { event.prevent_default() }
  @keys.swap_remove(event.code)
}

pub fn press_water(event: PointerEvent) {
  if event.button == 0 { @presses[event.id] = Vector(event.x, event.y) }
}

pub fn move_in_water(event: PointerEvent) {
  if @presses.has(event.id) { @presses[event.id] = Vector(event.x, event.y) }
}

pub fn lift(event: PointerEvent) { @presses.retain((id, _) => id != event.id) }

pub fn release_all() {
  @keys = Set()
  @presses = Map()
}

pub fn is_held(control: Control) -> Bool {
  @keys.any(code => control_for(code) == control) or (control == :wave and @presses.size > 0)
}

fn axis(backward: Control, forward: Control) -> F64 {
  (if is_held(forward) { 1.0 } else { 0.0 }) - (if is_held(backward) { 1.0 } else { 0.0 })
}

// `body` is where the player's crab is.
pub fn intent(camera: Camera, body: Vector) -> Intent {
  Intent {
    heading: Vector(axis(:left, :right), axis(:down, :up)),
    target: @presses.values().first().map(pixel => camera.place_at(pixel) - body),
    is_waving: is_held(:wave),
    is_gripping: is_held(:grip),
  }
}

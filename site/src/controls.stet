// What the player is holding down.
import ./draw/camera { Camera }
import ./keyboard { Control, control_for }
import ./rules/climber { Intent }
import ./rules/vector { Vector }

// A pointer can press a pixel of the canvas, the stick or a button. The stick's rim is 1 from its
// middle.
pub type Press = water(Vector) | stick(Vector) | button(Control)

fn Press.holds(self, control: Control) -> Bool {
  match (self, control) {
    (:water(_), :wave) => true
    (:stick(push), :left) => push.x < -0.3
    (:stick(push), :right) => push.x > 0.3
    (:stick(push), :down) => push.y < -0.3
    (:stick(push), :up) => push.y > 0.3
    (:button(held), _) => held == control
    else => false
  }
}

// These go by each key's code and each pointer's id, so that letting go of one leaves the rest.
var keys = Set<Text>()
var presses = Map<Int, Press>()

// Returns whether the key is the game's alone, so that the browser mustn't act on it.
pub fn key_down(event: KeyEvent, is_paused: Bool) -> Bool {
  control = control_for(event.code) else return false
  if event.ctrl or event.meta or event.alt { return false }

  // In a pause the arrows still scroll, and a new Space presses a button. A held one mustn't.
  if is_paused and control == :wave { return @keys.has(event.code) }
  @keys.add(event.code)
  not is_paused
}

// Returns the same. Letting go of a held Space would otherwise press the button that has the focus.
pub fn key_up(event: KeyEvent) -> Bool {
  was_held = @keys.has(event.code)
  @keys.retain(code => not keyboard.lets_go(event, code))
  was_held
}

pub fn in_water(event: PointerEvent) -> Press { :water(Vector(event.x, event.y)) }

pub fn on_stick(event: PointerEvent) -> Press {
  :stick(Vector(2.0 * event.x / event.width - 1.0, 1.0 - 2.0 * event.y / event.height))
}

pub fn press(event: PointerEvent, pressed: Press) {
  if event.button == 0 { @presses[event.id] = pressed }
}

pub fn drag(event: PointerEvent, pressed: Press) {
  if @presses.has(event.id) { @presses[event.id] = pressed }
}

pub fn lift(pointer: Int) { @presses.retain((id, _) => id != pointer) }

pub fn release_all() {
  @keys = Set()
  @presses = Map()
}

pub fn is_held(control: Control) -> Bool {
  @keys.any(code => control_for(code) == control)
    or @presses.any((_, pressed) => pressed.holds(control))
}

fn axis(backward: Control, forward: Control) -> F64 {
  (if is_held(forward) { 1.0 } else { 0.0 }) - (if is_held(backward) { 1.0 } else { 0.0 })
}

fn pressed_pixel() -> Vector? {
  for _, pressed in @presses {
    if pressed is :water(pixel) { return pixel }
  }

  none
}

// `body` is where the player's crab is.
pub fn intent(camera: Camera, body: Vector) -> Intent {
  Intent {
    heading: Vector(axis(:left, :right), axis(:down, :up)),
    target: pressed_pixel().map(pixel => camera.place_at(pixel) - body),
    is_waving: is_held(:wave),
    is_gripping: is_held(:grip),
  }
}

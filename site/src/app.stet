// A game in which a yeti crab dances its way up a hydrothermal chimney.
import browser
import icons { Icon }
import widgets/toasts
import widgets/tooltips
import ./cards
import ./chimes
import ./controls
import ./draw/scene { Scene }
import ./game
import ./hud
import ./keyboard
import ./pad { Pad }
import ./rules/vector { Vector }

// A longer gap between frames counts as this many milliseconds.
const longest_frame = 250

fn key_down(event: KeyEvent) {
  if not game.is_playing { return }
  match keyboard.shortcut_for(event) {
    some(:eat) => game.eat()
    some(:pause) => game.pause()
    some(:mute) => chimes.toggle()
    none => {}
  }
}

// These listen at the window and before anything else, since a dialog keeps keys to itself.
fn listen() {
  window.on_keydown(
    event => {
      is_paused = game.phase == :paused
      if (game.is_playing or is_paused) and controls.key_down(key_of(event), is_paused) {
        event.prevent_default()
      }
    },
    capture: true,
  )
  window.on_keyup(event => if controls.key_up(key_of(event)) { event.prevent_default() }, capture: true)
  window.on_pointerup(event => controls.lift(event.pointer_id), capture: true)
  window.on_pointercancel(event => controls.lift(event.pointer_id), capture: true)

  // The page hears nothing while the browser's own menu is open.
  window.on_contextmenu(event => if not event.default_prevented { controls.release_all() })
}

fn key_of(event: KeyboardEvent) -> KeyEvent {
  KeyEvent {
    key: event.key,
    code: event.code,
    shift: event.shift_key,
    ctrl: event.ctrl_key,
    alt: event.alt_key,
    meta: event.meta_key,
    repeat: event.repeat,
  }
}

fn animate(canvas: HTMLCanvasElement) {
  pen = canvas.get_context("2d") else return
  var scene = Scene()
  var last_frame = (await Window.next_frame()).round()
  loop {
    now = (await Window.next_frame()).round()
    screen = Vector(F64(max(1, canvas.client_width)), F64(max(1, canvas.client_height)))
    game.advance((now - last_frame).to_int_clamped(0, longest_frame), screen)
    scene.draw(pen, game.climb, game.flashes, game.camera)
    last_frame = now
  }
}

view Page() {
  <main
    class="dark"
    on.keydown={key_down(event)}
    on.mount={listen()}
  >
    <canvas
      role="img"
      aria-label="A yeti crab on a chimney, beside a hot plume"
      on.mount={await animate(element)}
      on.pointerdown={controls.press(event, controls.in_water(event))}
      on.pointermove={controls.drag(event, controls.in_water(event))}
      on.contextmenu={event.prevent_default()}
    ></canvas>
    if game.phase == :title {
      <cards.Title/>
    } else if game.climb.outcome is some(outcome) {
      <cards.Ending outcome={outcome}/>
    } else {
      <Overlay/>
    }
    if game.phase == :paused { <cards.Paused/> }
    <tooltips.Tooltips/>
    <toasts.ToastList/>
  </main>
}

view Overlay() {
  <div class="overlay">
    <header>
      <hud.Gauges/>
      <hud.Arms/>
    </header>
    <div class="tools">
      <button
        class="panel icon"
        aria-label="Pause"
        data-tip="Pause and help"
        data-tip-keys="P"
        on.click={game.pause()}
        on.pointerdown={if controls.is_second_finger(event) { game.pause() }}
      >
        <Icon name={icons.pause}/>
      </button>
      label = if chimes.is_muted { "Unmute" } else { "Mute" }
      <button
        class="panel icon"
        aria-label={label}
        data-tip={label}
        data-tip-keys="M"
        on.click={chimes.toggle()}
        on.pointerdown={if controls.is_second_finger(event) { chimes.toggle() }}
      >
        <Icon name={if chimes.is_muted { icons.volume_x } else { icons.volume_2 }}/>
      </button>
    </div>
    <hud.Height/>
    <hud.Advice/>
    <Pad/>
  </div>
}

// A game in which a yeti crab dances its way up a hydrothermal chimney.
import browser
import icons { Icon }
import widgets/toasts
import widgets/tooltips
import ./cards
import ./chimes
import ./controls
import ./draw/scene { Scene }
import ./fingers
import ./game
import ./hud
import ./keyboard
import ./pad { Pad }
import ./rules/vector { Vector }

with chimes.Speaker = chimes.WebAudio {}

// A longer gap between frames counts as this many milliseconds.
const longest_frame = 250

// A pinch can end a hair short of all the way out. Up to this zoom, only the margins are lost.
const least_zoom = 1.01

var is_zoomed = false

task follow_zoom {
  viewport = window.visual_viewport else return
  loop {
    @is_zoomed = viewport.scale > least_zoom
    _ = await viewport.next_resize()
  }
}

// Returns whether the key is the game's alone, so that the browser mustn't act on it.
fn key_down(event: KeyEvent) -> Bool {
  is_paused = game.phase == :paused
  if not (game.is_playing or is_paused) { return false }
  shortcut = keyboard.shortcut_for(event) else return controls.key_down(event, is_paused)

  // A repeat does nothing, but left to the browser, a held Escape would close the dialog.
  if event.repeat { return true }
  match shortcut {
    :eat => game.eat()
    :pause => if is_paused { game.play() } else { game.pause() }
    :mute => if not is_paused { chimes.toggle() }
    :spare(strain) => game.spare(strain)
  }

  true
}

// These listen at the window and before anything else, since a dialog keeps keys to itself, and a
// tooltip takes Escape.
fn listen() {
  window.on_keydown(event => hear(event, key => key_down(key)), capture: true)
  window.on_keyup(event => hear(event, key => controls.key_up(key)), capture: true)
  window.on_pointerup(event => controls.lift(event.pointer_id), capture: true)
  window.on_pointercancel(event => controls.lift(event.pointer_id), capture: true)

  // The page hears nothing while the browser's own menu is open.
  window.on_contextmenu(event => if not event.default_prevented { controls.release_all() })
  fingers.listen()
}

// A finger that was down before a card or the pause opened presses nothing when it lifts.
task forget_fingers {
  run while not game.is_playing
  restart on game.phase

  fingers.forget()
}

fn hear(event: KeyboardEvent, takes: fn(KeyEvent) -> Bool) {
  // Stet may send a copy of a press on to the dialog, and that mustn't count as a second.
  if not event.is_trusted { return }
  key = KeyEvent {
    key: event.key,
    code: event.code,
    shift: event.shift_key,
    ctrl: event.ctrl_key,
    alt: event.alt_key,
    meta: event.meta_key,
    repeat: event.repeat,
  }

  if takes(key) { event.prevent_default() }
}

fn animate(canvas: HTMLCanvasElement) {
  pen = canvas.get_context("2d") else return
  var scene = Scene()
  var last_frame = (await Window.next_frame()).round()
  loop {
    now = (await Window.next_frame()).round()
    screen = Vector(F64(max(1, canvas.client_width)), F64(max(1, canvas.client_height)))
    game.advance((now - last_frame).to_int_clamped(0, longest_frame), screen, hud.advice_top())
    scene.draw(pen, game.climb, game.flashes, game.camera)
    last_frame = now
  }
}

view Page() {
  <main class="dark" class.zoomed={@is_zoomed} on.mount={listen()}>
    <canvas
      role="img"
      aria-label="A yeti crab on a chimney, beside a hot plume"
      on.mount={await animate(element)}
      on.pointerdown={controls.press(event, controls.in_water(event))}
      on.pointermove={controls.drag(event, controls.in_water(event))}
      on.contextmenu={event.prevent_default()}
    ></canvas>
    if game.phase == :title {
      <cards.Title/>
    } else if game.climb.outcome is some(outcome) {
      <cards.Ending outcome={outcome}/>
    } else {
      <Overlay/>
    }
    if game.phase == :paused { <cards.Paused/> }
    <tooltips.Tooltips/>
    <toasts.ToastList/>
  </main>
}

view Overlay() {
  <div class="overlay">
    <header>
      <hud.Gauges/>
      <hud.Arms/>
    </header>
    <div class="tools">
      <button
        class="panel icon"
        aria-label="Pause"
        data-tip="Pause and help"
        data-tip-keys="P"
        on.click={game.pause()}
      >
        <Icon name={icons.pause}/>
      </button>
      label = if chimes.is_muted { "Unmute" } else { "Mute" }
      <button
        class="panel icon"
        aria-label={label}
        data-tip={label}
        data-tip-keys="M"
        on.click={chimes.toggle()}
      >
        <Icon name={if chimes.is_muted { icons.volume_x } else { icons.volume_2 }}/>
      </button>
    </div>
    <hud.Height/>
    <hud.Advice/>
    <Pad/>
  </div>
}

// A game in which a yeti crab dances its way up a hydrothermal chimney.
import browser
import icons { Icon }
import widgets/toasts
import widgets/tooltips
import ./cards
import ./chimes
import ./controls
import ./draw/scene { Scene }
import ./fingers
import ./game
import ./hud
import ./keyboard
import ./pad { Pad }
import ./rules/vector { Vector }

with chimes.Speaker = chimes.WebAudio {}

// A longer gap between frames counts as this many milliseconds.
const longest_frame = 250

fn listen() {
  keyboard.listen()
  controls.listen()
  fingers.listen()
}

fn animate(canvas: HTMLCanvasElement) {
  pen = canvas.get_context("2d") else return
  var scene = Scene()
  var last_frame = (await Window.next_frame()).round()
  loop {
    now = (await Window.next_frame()).round()
    screen = Vector(F64(max(1, canvas.client_width)), F64(max(1, canvas.client_height)))
    advice_top = hud.advice_top()
    milliseconds = (now - last_frame).to_int_clamped(0, longest_frame)
    game.advance(milliseconds)
    game.move_camera(milliseconds, screen, advice_top)
    scene.draw(pen, game.climb, game.sparks, game.camera)
    last_frame = now
  }
}

view Page() {
  <main class="dark" class.zoomed={fingers.is_zoomed} on.mount={listen()}>
    <canvas
      role="img"
      aria-label="A yeti crab on a chimney, beside a hot plume"
      on.mount={await animate(element)}
      on.pointerdown={controls.hold_pointer(event, controls.in_water(event))}
      on.pointermove={controls.move_pointer(event, controls.in_water(event))}
      on.contextmenu={event.prevent_default()}
    ></canvas>
    if game.phase == :title {
      <cards.Title/>
    } else if game.climb.outcome is some(outcome) {
      <cards.Ending outcome={outcome}/>
    } else {
      <Overlay/>
    }
    if game.phase == :paused { <cards.Paused/> }
    <tooltips.Tooltips/>
    <toasts.ToastList/>
  </main>
}

view Overlay() {
  <div class="overlay">
    <header>
      <hud.Gauges/>
      <hud.Arms/>
    </header>
    <div class="tools">
      <button
        class="panel icon"
        aria-label="Pause"
        data-tip="Pause and help"
        data-tip-keys="P"
        on.click={game.pause()}
      >
        <Icon name={icons.pause}/>
      </button>
      label = if chimes.is_muted { "Unmute" } else { "Mute" }
      <button
        class="panel icon"
        aria-label={label}
        data-tip={label}
        data-tip-keys="M"
        on.click={chimes.toggle()}
      >
        <Icon name={if chimes.is_muted { icons.volume_x } else { icons.volume_2 }}/>
      </button>
    </div>
    <hud.Height/>
    <hud.Advice/>
    <Pad/>
  </div>
}

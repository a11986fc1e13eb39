// A game in which a yeti crab dances its way up a hydrothermal chimney.
import browser
import ./draw/camera { Camera }
import ./draw/scene { Scene }
import ./rules/climb { Climb }
import ./rules/vector { Vector }

fn animate(canvas: HTMLCanvasElement) {
  pen = canvas.get_context("2d") else return
  var scene = Scene(), climb = Climb(1)
  loop {
    _ = await Window.next_frame()
    climb.advance_scenery(16)
    screen = Vector(F64(max(1, canvas.client_width)), F64(max(1, canvas.client_height)))
    scene.draw(pen, climb, Camera.following(climb.player.crab.pose.feet, screen))
  }
}

view Page() {
  <main class="dark">
    <canvas role="img" aria-label="The chimney" on.mount={await animate(element)}></canvas>
  </main>
}

// A picture of the crab at the summit, to keep or to send to a friend.
import browser
import widgets/toasts
import ./draw/camera { Camera }
import ./draw/paint { Pen, color_of }
import ./draw/scene { Scene }
import ./game
import ./rules/chimney { summit }
import ./rules/vector { Vector }
import ./rules/verdict { Verdict }

// This matches `--ivory` in style.css.
const ivory = "#fff6e4"

const close_up = Camera {
  center: Vector(0.0, summit + 75.0),
  scale: 2.3,
  screen: Vector(1000.0, 1000.0),
}

pub action save() {
  skip if running

  canvas = document.create_element("canvas")
  pen = canvas.get_context("2d") else return
  var scene = Scene()
  scene.draw(pen, game.climb, [], close_up)
  write_caption(pen, Verdict.of(game.climb.player.crab.farm).points())
  picture = await canvas.blob("image/png")
    else return toasts.show("This browser couldn't make the picture.", kind: :error)

  bytes = (await picture.array_buffer()).list()
  Files.download(Files.from_bytes("yeti-crab.png", "image/png", bytes))
}

fn write_caption(pen: Pen, points: Int) {
  sharpness = F64(pen.canvas.width) / close_up.screen.x
  pen.set_transform(sharpness, 0, 0, sharpness, 0, 0)
  pen.fill_style = "rgb(5 14 28 / 86%)"
  pen.fill_rect(0, 830, 1000, 170)
  pen.text_align = :center
  pen.fill_style = ivory
  pen.font = "600 60px Georgia, serif"
  pen.fill_text(verdict.title(points), 500, 910)
  pen.fill_style = color_of(:seafoam).css()
  pen.font = "italic 30px Georgia, serif"
  pen.fill_text("{points} points on chimney {game.seed}, in Dancing at the Vent", 500, 960)
}

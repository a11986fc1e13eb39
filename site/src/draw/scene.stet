// Draws the whole picture, from the back to the front.
import browser
import ../rules/chimney { summit }
import ../rules/climb { Climb }
import ./abyss
import ./camera { Camera }
import ./cues
import ./ledges
import ./paint { Pen }
import ./plume
import ./rock { Rock }
import ./sparks { Spark }
import ./stage
import ./yeti

// What's kept from one frame to the next.
pub type Scene { rock: Rock, plume_sheet: HTMLCanvasElement }

pub fn Scene.new() -> Scene {
  Scene { rock: Rock(), plume_sheet: document.create_element("canvas") }
}

pub fn Scene.draw(edit self, pen: Pen, climb: Climb, sparks: [Spark], camera: Camera) {
  look_through(pen, camera)
  abyss.draw_distance(pen, camera)
  @rock.draw(pen, camera)
  for i, ledge in climb.colony.ledges {
    if camera.shows_height(ledge.spot.point().y, 50.0) { ledges.draw(pen, ledge, i, climb.mats[i]) }
  }

  plume.draw(pen, @plume_sheet, climb.sea, camera)
  abyss.draw_seabed(pen, climb.sea, camera)
  if camera.shows_height(summit, 260.0) { stage.draw(pen, climb.sea.seconds) }
  if climb.outcome == :summit {
    stage.draw_fireworks(pen, climb.player.crab.farm, climb.sea.seconds)
  }

  if climb.colony.player_ledge is some(held) {
    cues.draw_held_ledge(pen, climb.colony.ledges[held])
  }

  draw_crabs(pen, climb, camera)
  for spark in sparks {
    spark.draw(pen, climb.player.crab.pose.body(), climb.sea.seconds)
  }

  abyss.draw_snow(pen, climb.sea, camera)
}

fn draw_crabs(pen: Pen, climb: Climb, camera: Camera) {
  seconds = climb.sea.seconds
  for crab in climb.neighbors {
    if camera.shows_height(crab.pose.feet.y, 190.0) {
      yeti.draw(pen, crab, yeti.dusky, 0.0, seconds)
    }
  }

  cues.draw_halo(pen, climb.player)
  if climb.outcome is none { cues.draw_balance(pen, climb.player) }
  yeti.draw(pen, climb.player.crab, yeti.ivory, climb.player.heat, seconds)
}

// After this the pen draws in the sea's own units, with y running up.
fn look_through(pen: Pen, camera: Camera) {
  sharpness = min(window.device_pixel_ratio, 2.0)
  size = camera.screen * sharpness
  paint.resize(pen.canvas, size.x.to_int_clamped(), size.y.to_int_clamped())
  scale = camera.scale * sharpness
  pen.set_transform(scale, 0, 0, -scale, size.x / 2.0, size.y / 2.0)
  pen.translate(-camera.center.x, -camera.center.y)
  pen.line_cap = :round
  pen.line_join = :round
}

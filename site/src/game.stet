// The climb that's under way, and the camera that follows it.
import ./controls
import ./draw/camera { Camera }
import ./rules/climb { Climb }
import ./rules/vector { Vector }
import ./rules/water { longest_step }

pub type Phase = title | climbing

pub var phase = Phase.title
pub var climb = new_climb()
pub var camera = Camera.following(Vector {}, Vector(1.0, 1.0))

pub live is_playing = @phase == :climbing and @climb.outcome is none

fn new_climb() -> Climb { Climb(Random.below(1_000_000)) }

pub fn start() {
  if @phase != :title { @climb = new_climb() }
  controls.release_all()
  @phase = :climbing
}

pub fn eat() {
  if @is_playing { _ = @climb.eat() }
}

// `screen` is the canvas's size.
pub fn advance(milliseconds: Int, screen: Vector) {
  intent = controls.intent(@camera, @climb.player.crab.pose.body())
  for done in 0..milliseconds by longest_step {
    step = min(milliseconds - done, longest_step)
    match @phase {
      :title => @climb.advance_scenery(step)
      :climbing => @climb.advance(intent, step)
    }
  }

  @camera.glide_to(best_view(screen), F64(milliseconds) / 1000.0)
}

fn best_view(screen: Vector) -> Camera { Camera.following(@climb.player.crab.pose.feet, screen) }

// The climb that's under way, and the camera that follows it.
import router
import storage
import ./chimes
import ./controls
import ./draw/camera { Camera }
import ./draw/sparks { Spark, spark_seconds }
import ./rules/chimney
import ./rules/climb { Climb }
import ./rules/frame
import ./rules/news { Bulletin }
import ./rules/sparing { Sparing }
import ./rules/vector { Vector }
import ./rules/verdict { Verdict }
import ./rules/water { Strain }

pub type Phase = title | climbing | paused

pub var phase = Phase.title

// An address can name the chimney, so that a friend can climb the same one.
live named_seed = router.query("chimney")?.to_int()
pub var seed = @named_seed else random_seed()
pub var climb = Climb(@seed)
pub var camera = Camera.following(Vector {}, Vector(1.0, 1.0), 1.0)
pub var sparks = List<Spark>()

// This lasts from one climb to the next.
pub var sparing = Sparing()
pub live next_meal = @climb.player.crab.farm.next_meal(@sparing)

pub live is_playing = @phase == :climbing and @climb.outcome is none

live best = storage.slot("best", 0)
pub live best_points = @best.value

pub fn random_seed() -> Int { Random.below(10_000) }

// Leaves the title or the pause.
pub fn go_on() {
  chimes.wake()
  @phase = :climbing
}

pub fn start_over() {
  set_up(@seed)
  go_on()
}

pub fn start_on(chosen: Int) {
  set_up(chosen)
  router.replace("?chimney={chosen}")
  go_on()
}

// Back and Forward can change the address without loading the page again.
task follow_address {
  restart on @named_seed

  if @named_seed is some(named) and named != @seed {
    set_up(named)
    @phase = :title
  }
}

fn set_up(chosen: Int) {
  @seed = chosen
  @climb = Climb(chosen)
  @sparks = []
  @camera = Camera.following(@climb.player.crab.pose.feet, @camera.screen, @camera.screen.y)
  controls.release_all()
}

pub fn pause() {
  if @is_playing { @phase = :paused }
}

// The plume shouldn't catch a crab whose player is in another window. Nor can the page tell what's
// let go there.
task pause_when_away {
  loop {
    await Window.wait_for(["blur", "visibilitychange"])
    pause()
    controls.release_all()
  }
}

pub fn eat() {
  if not @is_playing { return }
  meal = @climb.eat(@sparing)
  announce(news.of_meal(meal, @climb.player, @climb.sea.seconds))
}

pub fn spare(strain: Strain) { @sparing.cycle(strain) }

fn announce(bulletin: Bulletin) {
  now = bulletin.seconds
  @sparks.retain(spark => now - spark.born < spark_seconds)
  for item in bulletin.news { @sparks.push(Spark { news: item, born: now }) }
  chimes.ring_out(bulletin.news)
}

pub fn advance(milliseconds: Int) {
  match @phase {
    :title => frame.warm_up(edit @climb, milliseconds)
    :climbing => {
      intent = controls.intent(@camera, @climb.player.crab.pose.body())
      bulletins = frame.advance(edit @climb, intent, @sparing, milliseconds)
      for bulletin in bulletins { announce(bulletin) }
    }
    :paused => {}
  }
}

// `screen` is the canvas's size, and `advice_top` is how far down it the advice begins, if it
// shows.
pub fn move_camera(milliseconds: Int, screen: Vector, advice_top: F64?) {
  // The camera waits out a pause too, since a pointer that's held aims through it.
  seconds = if @phase == :paused { 0.0 } else { F64(milliseconds) / 1000.0 }
  @camera.glide_to(best_view(screen, advice_top else screen.y), seconds)

  // A glide lags behind a crab that's falling, so this comes after it.
  if advice_top is some(top) { @camera.keep_above(@climb.player.crab.pose.feet, top) }
}

fn best_view(screen: Vector, headroom: F64) -> Camera {
  feet = @climb.player.crab.pose.feet
  if @phase == :title {
    return Camera.beside_card(Vector(110.0, 230.0), 620.0, screen)
  }

  match @climb.outcome {
    none => Camera.following(feet, screen, headroom)
    some(:summit) => Camera.beside_card(Vector(0.0, chimney.summit + 90.0), 390.0, screen)
    some(_) => Camera.beside_card(feet, 500.0, screen)
  }
}

task keep_best_score {
  run while @climb.outcome == :summit

  judged = Verdict.of(@climb.player.crab.farm)
  @best.change(it => it = judged.new_best(it))
}

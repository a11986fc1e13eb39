// The cards that open and close a climb.
import widgets/dialog
import ./colors
import ./controls
import ./game
import ./portrait
import ./rules/chimney
import ./rules/climb { Outcome }
import ./rules/climber { comfortable_degrees }
import ./rules/farm { portions_for_a_color }
import ./rules/verdict { Verdict }
import ./rules/water { Strain }

pub view Title() {
  <section class="panel story title">
    <h1>"Dancing " <small>"at the"</small> " Vent"</h1>
    <div class="about">
      <p>
        "You're a yeti crab, and your dinner grows on your arms. Climb the chimney, and show off your colors at the top."
      </p>
      <Instructions/>
    </div>
    <button class="primary" autofocus on.click={game.go_on()}>"Start climbing"</button>
  </section>
}

view Instructions() {
  <ul class="instructions">
    <li>
      <b>"Scuttle"</b>
      " from ledge to ledge"
      <span class="for-keys">" with arrows or WASD"</span> "."
    </li>
    <li>
      <b>"Wave"</b>
      " in the plume's colored fringe. Press and hold where you want to reach"
      <span class="for-keys">", or hold Space"</span>
      ". The black smoke scorches."
    </li>
    <li>
      <b>"Grip"</b> <span class="for-keys">" with Shift"</span>
      ", or rest, before waving tips you off."
    </li>
    <li>
      <b>"Eat"</b> <span class="for-keys">" with E"</span>
      " for energy, but save some to show. Your crab also eats by itself when its energy runs out."
    </li>
    <li>
      <b>"Spare"</b>
      " a color from meals: press its count"
      <span class="for-keys">", or 1 to 6"</span> "."
    </li>
  </ul>
}

pub view Paused() {
  <dialog.Dialog aria-label="Paused" on.close={game.go_on()}>
    <div class="stack">
      <h2>"Paused"</h2>
      <Instructions/>
      <p>
        "Food grows from {water.mild}°C, and hair scorches from {water.scalding}°C. At the summit, each color with {portions_for_a_color} portions or more earns {verdict.points_per_color} extra points."
      </p>
      <colors.Rows/>
      <footer>
        <button on.click={game.start_over()}>"Start over"</button>
        <button class="primary" autofocus on.click={game.go_on()}>"Keep climbing"</button>
      </footer>
    </div>
  </dialog.Dialog>
}

// The card takes the focus in place of its button, which a Space that's still held would press.
pub view Ending(outcome: Outcome) {
  <section class="panel story" tabindex="-1" autofocus>
    match outcome {
      :summit => <Judging/>
      :overheated => <Loss heading="Too hot to handle">
        "Your body warms in any water above {comfortable_degrees}°C. Reach in with your arms, and sidestep when the current brings the plume your way."
      </Loss>
      :starved => <Loss heading="Out of steam">
        "You ran out of energy, with nothing on your arms to eat. Stop on ledges, and wave in the colored fringe to grow more."
      </Loss>
    }
    <footer>
      <button class="primary" on.click={game.start_on(game.random_seed())}>"New chimney"</button>
      if outcome == :summit {
        <button on.click={portrait.save()}>"Save a portrait"</button>
      }
    </footer>
    <p class="muted">
      if game.best_points > 0 { "Your best is {game.best_points} points. " }
      <a href="?chimney={game.seed}" on.click={retry(event)}>"Retry chimney {game.seed}"</a>
    </p>
  </section>
}

// With one of these keys held, the browser sends a link to another tab, a window or a download, and
// this tab keeps its result. But a Shift that's been down since the climb is only a grip.
fn retry(click: PointerEvent) {
  if click.ctrl or click.meta or click.alt { return }
  if click.shift and not controls.is_held(:grip) { return }

  // Following the link would add a step to Back.
  click.prevent_default()
  game.start_on(game.seed)
}

view Loss(heading: Str, children: view()) {
  <h2>{heading}</h2>
  <p>children()</p>
  <p>
    "You were {game.climb.meters().to_fixed(1)} m up, of {chimney.summit / chimney.units_per_meter} m."
  </p>
}

view Judging() {
  live farm = game.climb.player.crab.farm
  live judged = Verdict.of(@farm)

  <hgroup>
    <p>"You reached the summit, and your arms are…"</p>
    <h2>{verdict.title(@judged.points())}</h2>
  </hgroup>
  <ul class="tally">
    for strain in Strain.all {
      (portions, each_worth) = (@farm.portions_of(strain), verdict.points_per_portion(strain))
      <li class="strain-{strain.name}" class.absent={portions == 0}>
        <span>"{strain.label} " <small>"{colors.habitat(strain)} "</small></span>
        <small>"{portions} × {each_worth} "</small>
        <b>{portions * each_worth}</b>
      </li>
    }
    <li>
      <span>"Colors " <small>"with {portions_for_a_color} or more "</small></span>
      <small>"{@judged.colors} × {verdict.points_per_color} "</small>
      <b>{@judged.color_points()}</b>
    </li>
  </ul>
  <p class="total">"{@judged.points()} points"</p>
}

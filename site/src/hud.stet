// The gauges that show during a climb.
import page
import ./colors
import ./game
import ./rules/advice { advice_for }
import ./rules/chimney
import ./rules/climber { comfortable_degrees }
import ./rules/farm { Bite, most_energy, patch_count, patches_per_arm }
import ./rules/sea

pub view Gauges() {
  live energy = game.climb.player.crab.farm.energy
  live heat = percent(game.climb.player.heat)
  live lean = percent(game.climb.player.lean)
  live degrees = game.climb.player.degrees(game.climb.sea)

  <dl class="panel gauges">
    <div class="energy" class.alarming={@energy <= 20}>
      <dt>"Energy"</dt>
      <dd>{@energy}</dd>
      <dd class="bar"><span style.width="{@energy * 100 / most_energy}%"></span></dd>
    </div>
    <div class="heat" class.alarming={@degrees > comfortable_degrees}>
      <dt><span>"Heat"</span> " " <small>"in {@degrees}°C water"</small></dt>
      <dd>"{@heat}%"</dd>
      <dd class="bar"><span style.width="{@heat}%"></span></dd>
    </div>
    <div class="balance" class.alarming={@lean.abs() > 60}>
      <dt>"Balance"</dt>
      <dd>"{100 - @lean.abs()}%"</dd>
      <dd class="bar"><span style.left="{50 + @lean / 2}%"></span></dd>
    </div>
  </dl>
}

fn percent(share: F64) -> Int { (share * 100.0).round().to_int_clamped(-100, 100) }

// A chart of both arms, spread out from the left claw to the right. It marks the next meal.
pub view Arms() {
  live portions = game.climb.player.crab.farm.portions()
  live patches = game.climb.player.crab.farm.patches
  live waters = game.climb.player.crab.waters(game.climb.sea)

  <div class="panel arms">
    <p>"Arms " <b>{@portions.with_noun("portion", "portions")}</b></p>
    <div class="patches" aria-hidden="true">
      for column in 0..patch_count {
        i = if column < patches_per_arm { patches_per_arm - 1 - column } else { column }
        <div
          class="patch"
          class.growing={@patches[i].grows_in(@waters[i])}
          class.scalded={@waters[i].is_scalding()}
          class.scorched={@patches[i].is_scorched()}
        >
          for place, strain in @patches[i].portions key place {
            <i
              class="strain-{strain.name}"
              class.marked={game.next_meal.has(Bite { patch: i, place, strain })}
            ></i>
          }
        </div>
      }
    </div>
    <colors.Chips/>
  </div>
}

pub view Height() {
  live meters = game.climb.meters().to_fixed(1)
  live share = (100.0 * game.climb.player.crab.pose.feet.y / chimney.summit).round_to(1)
  live mineral = sea.mineral_at(game.climb.player.crab.pose.body().y)

  <div class="height">
    <p class="panel" style.bottom="{@share}%"><b>"{@meters} m"</b> " {@mineral.label}"</p>
  </div>
}

pub view Advice() {
  var shown = advice_for(game.climb, game.sparing)

  // Advice that changed on every frame would flicker too fast to read.
  task refresh {
    loop {
      await sleep(600ms)
      @shown = advice_for(game.climb, game.sparing)
    }
  }

  // The unseen ones make the slot as tall as the longest, so that the camera needn't bob.
  <div class="advice-slot">
    for other in advice.Advice.all { <p class="unseen">{other.words}</p> }
    <p class="panel advice" class.urgent={@shown.is_urgent} role="status">{@shown.words}</p>
  </div>
}

// How far down the window any advice begins, or none while there's no advice.
pub fn advice_top() -> F64? { page.rect(".advice-slot")?.y }

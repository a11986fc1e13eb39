// The six colors, with how much there is of each and how much is spared. A press spares more.
import icons { Icon }
import ./game
import ./rules/verdict { portions_for_a_color }
import ./rules/water { Strain }

fn portions_of(strain: Strain) -> Int { game.climb.player.crab.farm.portions_of(strain) }

// These fit in the Arms panel.
pub view Chips() {
  // A long press would open the browser's menu, and that lets go of everything.
  <div class="chips" on.contextmenu={event.prevent_default()}>
    for strain in Strain.all { <Chip strain={strain}/> }
  </div>
}

// Like Eat, this goes by the press, since a finger makes no click while another is down.
view Chip(strain: Strain) {
  live portions = portions_of(strain)
  live spared = game.sparing.of(strain)
  live bonus = if @portions >= portions_for_a_color { ", enough for the bonus" } else { "" }

  <button
    class="plain strain-{strain.name}"
    aria-label="{strain.label}, {@portions.with_noun("portion", "portions")}{@bonus}, spare {@spared.label}"
    tabindex="-1"
    on.pointerdown={if event.button == 0 { game.spare(strain) }}
    on.click={if event.click_count == 0 { game.spare(strain) }}
  >
    <span class="initials">{strain.label.first_bytes(2)}</span>
    <Count portions={@portions}/>
    <span class="setting spares-{@spared.name}">{@spared.label}</span>
  </button>
}

// Once there are six, the count is filled in and gets a tick.
view Count(portions: Int) {
  has_bonus = portions >= portions_for_a_color

  <b class="count" class.reached={has_bonus}>
    {portions}
    if has_bonus { <Icon name={icons.check}/> }
  </b>
}

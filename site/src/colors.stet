// The six colors, with how much there is of each and how much is spared. A press spares more.
import icons { Icon }
import ./fingers { InstantButton }
import ./game
import ./keyboard
import ./rules/farm { portions_for_a_color }
import ./rules/verdict { points_per_portion }
import ./rules/water { Strain }

fn portions_of(strain: Strain) -> Int { game.climb.player.crab.farm.portions_of(strain) }

// What a screen reader says after a count, in place of the tick.
fn unit_for(portions: Int) -> Text {
  if portions >= portions_for_a_color { return "portions, enough for the bonus" }
  if portions == 1 { "portion" } else { "portions" }
}

pub fn habitat(strain: Strain) -> Text {
  warmth = if strain.loves_heat { "hot" } else { "mild" }
  "{warmth} {strain.mineral.name}"
}

// These fit in the Arms panel. A long press mustn't open the browser's menu, here or in the pause's
// list, since that lets go of everything.
pub view Chips() {
  <div class="chips" on.contextmenu={event.prevent_default()}>
    for strain in Strain.all { <Chip strain={strain}/> }
  </div>
}

view Chip(strain: Strain) {
  live portions = portions_of(strain)
  live spared = game.sparing.of(strain)

  <InstantButton
    class="plain strain-{strain.name}"
    aria-label="{strain.label}, {@portions} {unit_for(@portions)}, spare {@spared.label}"
    on.press={game.spare(strain)}
  >
    <span class="initials">{strain.label.first_bytes(2)}</span>
    <Count portions={@portions}/>
    <span class="setting spares-{@spared.name}">{@spared.label}</span>
  </InstantButton>
}

// The pause's list.
pub view Rows() {
  <ul class="rows" on.contextmenu={event.prevent_default()}>
    for strain in Strain.all { <li><Row strain={strain}/></li> }
  </ul>
}

// This goes by the click, so that a scroll spares nothing.
view Row(strain: Strain) {
  live portions = portions_of(strain)
  live spared = game.sparing.of(strain)

  <button class="plain strain-{strain.name}" on.click={game.spare(strain)}>
    <kbd>{keyboard.digit_for(strain)}</kbd>
    <span class="name">" {strain.label} "</span>
    <Count portions={@portions}/>
    <span class="sr-only">" {unit_for(@portions)}, "</span>
    <span class="setting spares-{@spared.name}">"spare {@spared.label}"</span>
    <small>" {habitat(strain)}, {points_per_portion(strain)} points a portion"</small>
  </button>
}

// Once there are six, the count is filled in and gets a tick.
view Count(portions: Int) {
  has_bonus = portions >= portions_for_a_color

  <b class="count" class.reached={has_bonus}>
    {portions}
    if has_bonus { <Icon name={icons.check}/> }
  </b>
}

// The one thing that the player most needs to know right now.
import ./climb { Climb }
import ./climber
import ./sparing { Sparing }

pub table Advice | is_urgent: Bool | words: Str {
  falling        | true            | "Whoops! The waving tipped you off."
  overheating    | true            | "Your body is overheating. Get away from the plume!"
  spent_sparing  | true            | "Too weak to climb, wave or grip. Pause, and spare less!"
  tipping        | true            | "You're tipping! Grip, or stop waving."
  scorching      | true            | "Your hair is scorching. Keep it out of the black smoke."
  hungry_sparing | true            | "You're running low, and all your food is spared. Spare less!"
  starving       | true            | "You're running low, with nothing to eat. Grow some food!"
  clinging       | false           | "Clinging to bare rock is tiring. Stop on a free ledge."
  growing        | false           | "That's the spot. Keep dancing!"
  sated          | false           | "The hair that's in the fringe is full or scorched. Try another reach."
  in_reach       | false           | "Wave in the colored fringe to grow food."
  out_of_reach   | false           | "Too cold to grow here. Get nearer the plume, or wait for the current."
}

pub fn advice_for(climb: Climb, sparing: Sparing) -> Advice {
  player = climb.player
  farm = player.crab.farm
  waters = player.crab.waters(climb.sea)
  if player.is_falling() { return :falling }
  if player.heat > 0.4 and player.degrees(climb.sea) > climber.comfortable_degrees {
    return :overheating
  }

  is_all_spared = farm.portions() > 0 and farm.next_bite(sparing) is none
  if farm.energy == 0 and is_all_spared { return :spent_sparing }
  if player.lean.abs() > 0.6 { return :tipping }
  if waters.any(water => water.is_scalding()) { return :scorching }
  if farm.energy <= 20 {
    if is_all_spared { return :hungry_sparing }
    if farm.portions() == 0 { return :starving }
  }

  if not player.has_footing(climb.colony) { return :clinging }
  if waters.all(water => water.strain() is none) { return :out_of_reach }
  if not player.crab.pose.reach.is_waving { return :in_reach }
  for i, patch in farm.patches {
    if patch.grows_in(waters[i]) { return :growing }
  }

  :sated
}

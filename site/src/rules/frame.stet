// One frame of a climb, which is cut into steps, and the news that comes of it.
import ./climb { Climb }
import ./climber { Intent }
import ./news { Bulletin }
import ./sparing { Sparing }
import ./water { Step, longest_step }

fn steps_in(milliseconds: Int) -> List<Step> {
  List.filled_by(
    milliseconds.ceil_div(longest_step),
    i => min(milliseconds - i * longest_step, longest_step),
  )
}

// A frame of the title, which has no news.
pub fn warm_up(edit climb: Climb, milliseconds: Int) {
  for step in steps_in(milliseconds) { climb.warm_up(step) }
}

// Returns all of the frame's news, in order. The crab's own meal has a bulletin to itself, so that
// other news can't crowd out its tones.
pub fn advance(
  edit climb: Climb,
  intent: Intent,
  sparing: Sparing,
  milliseconds: Int,
) -> List<Bulletin> {
  before = climb.player
  var left = milliseconds
  for step in steps_in(milliseconds) {
    left -= step
    meal = climb.advance(intent, sparing, step) else continue
    now = climb.sea.seconds
    return [news.between(before, meal.unfed, now), news.of_meal(meal.bites, climb.player, now)]
      + advance(edit climb, intent, sparing, left)
  }

  [news.between(before, climb.player, climb.sea.seconds)]
}

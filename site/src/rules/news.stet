// What has just happened to the player's crab, for the sparks and the sounds.
import ./climber { Climber }
import ./farm { Bite }
import ./pose { Pose }
import ./vector { Vector }
import ./water { Strain }

pub type News = grew(Strain, Vector) | eaten(Strain, Vector) | burned(Vector) | slipped

// `meal` is what `after` has only just eaten. No other meal may have come between the two, or its
// portions would count as burned.
pub fn between(before: Climber, after: Climber, meal: [Bite] = []) -> List<News> {
  var news = List<News>()
  for i, patch in after.crab.farm.patches {
    had = before.crab.farm.patches[i].portions
    has = uneaten(patch.portions, meal.filter(bite => bite.patch == i))
    kept = min(had.size, has.size)
    spot = after.crab.pose.patch_spot(i)
    for strain in has[kept..] { news.push(:grew(strain, spot)) }
    for _ in had[kept..] { news.push(:burned(spot)) }
  }

  if after.is_falling() and not before.is_falling() { news.push(:slipped) }
  news
}

// A patch's portions as they were before these bites of it.
fn uneaten(portions: [Strain], bites: [Bite]) -> List<Strain> {
  var whole = portions.list()
  for bite in bites.sorted_by(bite => bite.place) { whole.insert(bite.place, bite.strain) }
  whole
}

// These go along the arms, as other news does.
pub fn of_meal(meal: [Bite], pose: Pose) -> List<News> {
  meal
    .sorted_by(bite => (bite.patch, bite.place))
    .map(bite => News.eaten(bite.strain, pose.patch_spot(bite.patch)))
}

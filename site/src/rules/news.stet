// What has just happened to the player's crab, for the sparks and the sounds.
import ./climber { Climber }
import ./farm { Bite }
import ./vector { Vector }
import ./water { Strain }

pub type News = grew(Strain, Vector) | eaten(Strain, Vector) | burned(Vector) | slipped

// News that's announced together, and when it came by the sea's clock.
pub data Bulletin { news: List<News>, seconds: F64 }

// What grew, burned or slipped. No meal may come between the two, or it would count as burned.
pub fn between(before: Climber, after: Climber, seconds: F64) -> Bulletin {
  var news = List<News>()
  for i, patch in after.crab.farm.patches {
    (had, has) = (before.crab.farm.patches[i].portions[..], patch.portions[..])
    kept = min(had.size, has.size)
    spot = after.crab.pose.patch_spot(i)
    for strain in has[kept..] { news.push(:grew(strain, spot)) }
    for _ in had[kept..] { news.push(:burned(spot)) }
  }

  if after.is_falling() and not before.is_falling() { news.push(:slipped) }
  Bulletin { news, seconds }
}

// These go along the arms, as other news does.
pub fn of_meal(meal: [Bite], fed: Climber, seconds: F64) -> Bulletin {
  news = meal
    .sorted_by(bite => (bite.patch, bite.place))
    .map(bite => News.eaten(bite.strain, fed.crab.pose.patch_spot(bite.patch)))
  Bulletin { news, seconds }
}

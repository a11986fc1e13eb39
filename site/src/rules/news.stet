// What has just happened to the player's crab, for the sparks and the sounds.
import ./climber { Climber }
import ./vector { Vector }
import ./water { Strain }

pub type News = grew(Strain, Vector) | eaten(Strain, Vector) | burned(Vector) | slipped

// The two have to be close enough in time that a meal and a scorching can't both have come between.
pub fn between(before: Climber, after: Climber) -> List<News> {
  var news = List<News>()
  has_eaten = after.crab.farm.energy > before.crab.farm.energy
  for i, patch in after.crab.farm.patches {
    (had, has) = (before.crab.farm.patches[i].portions, patch.portions)
    kept = min(had.size, has.size)
    spot = after.crab.pose.patch_spot(i)
    for strain in has[kept..] { news.push(:grew(strain, spot)) }
    for strain in had[kept..] {
      news.push(if has_eaten { :eaten(strain, spot) } else { :burned(spot) })
    }
  }

  if after.is_falling() and not before.is_falling() { news.push(:slipped) }
  news
}

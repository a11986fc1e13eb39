import ./climb { Climb, careful_intent }

test "the news of a whole climb accounts for every portion" {
  var climb = Climb(2), news = List<News>(), meals = 0
  while climb.outcome is none {
    before = climb.player
    if climb.player.crab.farm.energy < 5 {
      meals += climb.eat()
    } else {
      climb.advance(careful_intent(climb), 25)
    }

    news += between(before, climb.player)
  }

  (grown, burned) =
    (news.count(item => item is :grew(_, _)), news.count(item => item is :burned(_)))
  expect burned > 0 and news.count(item => item is :eaten(_, _)) == meals
  expect grown - burned - meals == climb.player.crab.farm.portions()
}

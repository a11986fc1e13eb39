import ./climb { Climb, careful_intent, put_player }
import ./sparing { Sparing, spare }

test "the news of a whole climb accounts for every portion" {
  var climb = Climb(2), news = List<News>(), meals = 0
  while climb.outcome is none {
    before = climb.player
    if climb.player.crab.farm.energy < 5 {
      meal = climb.eat(Sparing())
      meals += meal.size
      news += of_meal(meal, climb.player.crab.pose)
    } else {
      climb.advance(careful_intent(climb), 25)
      news += between(before, climb.player)
    }
  }

  (grown, burned) =
    (news.count(item => item is :grew(_, _)), news.count(item => item is :burned(_)))
  expect burned > 0 and news.count(item => item is :eaten(_, _)) == meals
  expect grown - burned - meals == climb.player.crab.farm.portions()
}

test "a meal's news has the colors that the arms lost, even from under spared tips" {
  var climb = Climb(1)
  while climb.player.crab.farm.portions() < 24 { climb.advance(careful_intent(climb), 25) }
  before = climb.player.crab.farm
  meal = climb.eat(spare(six: [:brimstone]))
  expect meal.any(bite => climb.player.crab.farm.patches[bite.patch].portions.size > bite.place)
  news = of_meal(meal, climb.player.crab.pose)
  for strain in Strain.all {
    lost = before.portions_of(strain) - climb.player.crab.farm.portions_of(strain)
    expect news.count(item => item is :eaten(eaten, _) and eaten == strain) == lost
  }
}

test "a fall is news just once" {
  var climb = Climb(1), slips = 0, steps_falling = 0
  put_player(edit climb, Vector(300.0, 100.0))
  for _ in 0..160 {
    before = climb.player
    climb.advance(climber.Intent { is_waving: true }, 25)
    slips += between(before, climb.player).count(item => item == :slipped)
    if climb.player.is_falling() { steps_falling += 1 }
  }

  expect slips == 1 and steps_falling > 1
}

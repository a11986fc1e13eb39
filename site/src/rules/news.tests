import ./climb { Climb, careful_intent, grow_food, put_player }
import ./farm { farm_of }
import ./sparing { Sparing, spare }

test "the news of a whole climb accounts for every portion, whether or not Eat is pressed" {
  set_time_limit(120s)
  presses_eat = each(true, false)
  var climb = Climb(2), news = List<News>(), meals = 0
  while climb.outcome is none {
    before = climb.player
    if presses_eat and climb.player.crab.farm.energy < 5 {
      meal = climb.eat(Sparing())
      meals += meal.size
      news += of_meal(meal, climb.player.crab.pose)
    } else {
      meal = climb.advance(careful_intent(climb), Sparing(), 25)
      meals += meal.size
      news += between(before, climb.player, meal: meal) + of_meal(meal, climb.player.crab.pose)
    }
  }

  (grown, burned) =
    (news.count(item => item is :grew(_, _)), news.count(item => item is :burned(_)))
  expect burned > 0 and meals > 0 and news.count(item => item is :eaten(_, _)) == meals
  expect grown - burned - meals == climb.player.crab.farm.portions()
}

test "a meal's news has the colors that the arms lost, even from under spared tips" {
  var climb = Climb(1)
  grow_food(edit climb, 24)
  before = climb.player.crab.farm
  meal = climb.eat(spare(six: [:brimstone]))
  expect meal.any(bite => climb.player.crab.farm.patches[bite.patch].portions.size > bite.place)
  news = of_meal(meal, climb.player.crab.pose)
  for strain in Strain.all {
    lost = before.portions_of(strain) - climb.player.crab.farm.portions_of(strain)
    expect news.count(item => item is :eaten(eaten, _) and eaten == strain) == lost
  }
}

test "a meal hides none of what grew or burned just before it, even a portion that it takes" {
  var before = Climb(1).player, after = Climb(1).player
  before.crab.farm = farm_of(1, [[:seafoam, :rust], [:blush, :lagoon]])
  after.crab.farm = farm_of(0, [[:seafoam, :rust, :orchid], [:blush]])
  meal = after.crab.farm.eat(each(Sparing(), spare(all: [:rust]), spare(all: [:orchid])))
  pose = after.crab.pose
  expect between(before, after, meal: meal)
    == [:grew(:orchid, pose.patch_spot(0)), :burned(pose.patch_spot(1))]
}

test "a fall is news just once" {
  var climb = Climb(1), slips = 0, steps_falling = 0
  put_player(edit climb, Vector(300.0, 100.0))
  for _ in 0..160 {
    before = climb.player
    _ = climb.advance(climber.Intent { is_waving: true }, Sparing(), 25)
    slips += between(before, climb.player).count(item => item == :slipped)
    if climb.player.is_falling() { steps_falling += 1 }
  }

  expect slips == 1 and steps_falling > 1
}

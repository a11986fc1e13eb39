import ./climb { Climb, grow_food, put_player }
import ./farm { farm_of }
import ./sparing { Sparing, spare }

test "a meal's news has the colors that the arms lost, even from under spared tips" {
  var climb = Climb(1)
  grow_food(edit climb, 24)
  before = climb.player.crab.farm
  meal = climb.eat(spare(six: [:brimstone]))
  expect meal.any(bite => climb.player.crab.farm.patches[bite.patch].portions.size > bite.place)
  news = of_meal(meal, climb.player, 0.0).news
  for strain in Strain.all {
    lost = before.portions_of(strain) - climb.player.crab.farm.portions_of(strain)
    expect news.count(item => item is :eaten(eaten, _) and eaten == strain) == lost
  }
}

test "each portion that a patch has gained grew, and each that it has lost burned" {
  var before = Climb(1).player, after = Climb(1).player
  before.crab.farm = farm_of(1, [[:seafoam, :rust], [:blush, :lagoon]])
  after.crab.farm = farm_of(0, [[:seafoam, :rust, :orchid], [:blush]])
  pose = after.crab.pose
  expect between(before, after, 0.0).news
    == [:grew(:orchid, pose.patch_spot(0)), :burned(pose.patch_spot(1))]
}

test "a fall is news just once" {
  var climb = Climb(1), slips = 0, steps_falling = 0
  put_player(edit climb, Vector(300.0, 100.0))
  for _ in 0..160 {
    before = climb.player
    _ = climb.advance(climber.Intent { is_waving: true }, Sparing(), 25)
    slips += between(before, climb.player, 0.0).news.count(item => item == :slipped)
    if climb.player.is_falling() { steps_falling += 1 }
  }

  expect slips == 1 and steps_falling > 1
}

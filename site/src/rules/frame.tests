import ./climb { about_to_run_out, careful_intent, eaten_in_step, put_player, ripen_player }
import ./news { News }
import ./sparing { spare }
import ./vector { Vector }

expect steps_in(0).is_empty() and steps_in(16) == [16] and steps_in(50) == [25, 25]
expect steps_in(67) == [25, 25, 17]

test "the news of a whole climb accounts for every portion, whether or not Eat is pressed" {
  set_time_limit(120s)
  presses_eat = each(true, false)
  var climb = Climb(2), heard = List<News>(), meals = 0
  while climb.outcome is none {
    if presses_eat and climb.player.crab.farm.energy < 5 {
      meal = climb.eat(Sparing())
      meals += meal.size
      heard += news.of_meal(meal, climb.player, climb.sea.seconds).news
    } else {
      intent = careful_intent(climb)
      var unheard = copy climb
      meals += eaten_in_step(edit unheard, intent, Sparing(), 25).size
      heard += advance(edit climb, intent, Sparing(), 25).flat_map(bulletin => bulletin.news)
    }
  }

  (grown, burned) =
    (heard.count(item => item is :grew(_, _)), heard.count(item => item is :burned(_)))
  expect burned > 0 and meals > 0 and heard.count(item => item is :eaten(_, _)) == meals
  expect grown - burned - meals == climb.player.crab.farm.portions()
}

// In its next step the crab's energy runs out, its first patch grows an Orchid, and its second
// loses a portion to the smoke.
fn at_edge_of_smoke() -> Climb {
  var ripe = about_to_run_out(2500.0, [[:seafoam, :rust], [:blush, :lagoon]])
  ripen_player(edit ripe, 0)
  for x in -300..300 {
    var climb = copy ripe
    put_player(edit climb, Vector(F64(x), 2500.0))
    var later = copy climb
    _ = later.advance(Intent {}, Sparing(), 25)
    waters = later.player.crab.waters(later.sea)
    if waters[0].strain() == :orchid and waters[1].is_scalding() { return climb }
  }

  panic("the smoke has an edge")
}

test "a meal hides none of what grew or burned just before it, even a portion that it takes" {
  var climb = at_edge_of_smoke()
  sparing = each(Sparing(), spare(all: [:rust]), spare(all: [:orchid]))
  var unheard = copy climb
  meal = unheard.advance(Intent {}, sparing, 25) else panic("its energy runs out")
  pose = meal.unfed.crab.pose
  bulletins = advance(edit climb, Intent {}, sparing, 25)
  expect bulletins.map(bulletin => bulletin.news.size) == [2, meal.bites.size, 0]
  expect bulletins[0].news == [:grew(:orchid, pose.patch_spot(0)), :burned(pose.patch_spot(1))]
}

test "a meal early in a frame is announced as of its own step, and the frame goes on to its end" {
  var climb = about_to_run_out(500.0, [[:seafoam, :rust]])
  var stepped = copy climb
  for step in steps_in(60) { _ = stepped.advance(Intent {}, Sparing(), step) }
  bulletins = advance(edit climb, Intent {}, Sparing(), 60)
  expect bulletins.map(bulletin => (bulletin.news.size, bulletin.seconds))
    == [(0, 0.025), (2, 0.025), (0, stepped.sea.seconds)]
  expect climb == stepped
}

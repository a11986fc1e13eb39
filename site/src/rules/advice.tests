import ./climb { careful_intent, play, put_player, scorch_player }
import ./climber { Intent }
import ./vector { Vector }

// Each piece of advice that's given while the player does one thing, in the order it first comes.
fn heard(edit climb: Climb, intent: Intent, time: Duration) -> List<Advice> {
  var all = List<Advice>()
  for _ in 0..time.ms() / 25 {
    climb.advance(intent, 25)
    if not all.has(advice_for(climb)) { all.push(advice_for(climb)) }
  }

  all
}

test "the advice follows a first dance, from the seabed to a fall" {
  var climb = Climb(1)
  expect advice_for(climb) == :out_of_reach
  expect heard(edit climb, Intent { heading: Vector(0.0, 1.0) }, 2400ms) == [:clinging]
  expect heard(edit climb, Intent {}, 500ms) == [:in_reach]
  gentle = Intent { is_waving: true, target: Vector(-20.0, 100.0) }
  expect heard(edit climb, gentle, 7500ms) == [:growing, :tipping, :falling]
}

test "the advice warns of cold, of hunger and of heat" {
  var climb = Climb(1)
  put_player(edit climb, Vector(400.0, 0.0))
  expect heard(edit climb, Intent { is_gripping: true }, 30s) == [:out_of_reach, :starving]
  put_player(edit climb, Vector(0.0, 150.0))
  expect heard(edit climb, Intent { is_waving: true }, 3s).ends_with([:scorching, :overheating])
}

test "a crab with food is told to eat as its energy runs down" {
  var climb = Climb(1)
  while climb.player.crab.farm.portions() == 0 { climb.advance(careful_intent(climb), 25) }
  put_player(edit climb, Vector(400.0, 0.0))
  play(edit climb, Intent {}, 2s)
  expect heard(edit climb, Intent { is_gripping: true }, 45s) == [:out_of_reach, :hungry, :spent]
}

test "a crab whose hair in the fringe can't grow is told to try another reach" {
  var climb = Climb(1)
  play(edit climb, Intent { heading: Vector(0.0, 1.0) }, 2400ms)
  scorch_player(edit climb)
  gentle = Intent { is_waving: true, is_gripping: true, target: Vector(-20.0, 100.0) }
  play(edit climb, gentle, 500ms)
  expect heard(edit climb, gentle, 2s) == [:sated]
}

import ./climb { advance_for, careful_intent, grow_food, put_player, scorch_player, tire_player }
import ./climber { Intent }
import ./sparing { spare }
import ./vector { Vector }
import ./water { Strain }

// Each piece of advice that's given while the player does one thing, in the order it first comes.
fn heard(
  edit climb: Climb,
  intent: Intent,
  time: Duration,
  sparing: Sparing = Sparing(),
) -> List<Advice> {
  var all = List<Advice>()
  for _ in 0..time.ms() / 25 {
    _ = climb.advance(intent, sparing, 25)
    if climb.outcome is not none { break }  // The page gives no advice after that.
    advice = advice_for(climb, sparing)
    if not all.has(advice) { all.push(advice) }
  }

  all
}

test "the advice follows a first dance, from the seabed to a fall" {
  var climb = Climb(1)
  expect advice_for(climb, Sparing()) == :out_of_reach
  expect heard(edit climb, Intent { heading: Vector(0.0, 1.0) }, 2400ms) == [:clinging]
  expect heard(edit climb, Intent {}, 500ms) == [:in_reach]
  gentle = Intent { is_waving: true, target: Vector(-20.0, 100.0) }
  expect heard(edit climb, gentle, 7500ms) == [:growing, :tipping, :falling]
}

test "the advice warns of cold, of hunger and of heat" {
  var climb = Climb(1)
  put_player(edit climb, Vector(400.0, 0.0))
  expect heard(edit climb, Intent { is_gripping: true }, 30s) == [:out_of_reach, :starving]
  put_player(edit climb, Vector(0.0, 150.0))
  expect heard(edit climb, Intent { is_waving: true }, 3s).ends_with([:scorching, :overheating])
}

test "a crab with food is warned of hunger only once it has eaten it all" {
  var climb = Climb(1)
  grow_food(edit climb, 1)
  put_player(edit climb, Vector(400.0, 0.0))
  advance_for(edit climb, Intent {}, 2s)
  expect heard(edit climb, Intent { is_gripping: true }, 35s) == [:out_of_reach]
  expect climb.player.crab.farm.energy < 5 and climb.player.crab.farm.portions() > 0
  expect heard(edit climb, Intent { is_gripping: true }, 10s) == [:out_of_reach, :starving]
  expect climb.player.crab.farm.portions() == 0
}

// Sparing less during a pause can leave a crab with edible food and no energy.
test "with edible food, low energy or none makes no difference to the advice" {
  var climb = Climb(1), seen = Set<Advice>()
  grow_food(edit climb, 1)
  for _ in 0..100 {
    advance_for(edit climb, careful_intent(climb), 250ms)
    var tired = copy climb
    while tired.player.crab.farm.energy > 0 {
      tire_player(edit tired)
      expect advice_for(tired, Sparing()) == advice_for(climb, Sparing())
    }

    seen.add(advice_for(climb, Sparing()))
  }

  expect seen.has(:growing) and seen.has(:clinging)
}

test "a crab is told to spare less, but only if it has food and it's all spared" {
  var climb = Climb(1)
  grow_food(edit climb, 1)
  put_player(edit climb, Vector(400.0, 0.0))
  advance_for(edit climb, Intent {}, 2s)
  grown = Strain.all.filter(strain => climb.player.crab.farm.portions_of(strain) > 0)
  (sparing, wanted): (Sparing, List<Advice>) = each(
    (spare(all: grown), [:out_of_reach, :hungry_sparing, :spent_sparing]),
    (spare(six: grown), [:out_of_reach, :hungry_sparing, :spent_sparing]),
    (spare(all: [:rust, :orchid]), [:out_of_reach, :starving]),
  )
  expect heard(edit climb, Intent { is_gripping: true }, 45s, sparing: sparing) == wanted
  expect (climb.outcome is none) == wanted.has(:spent_sparing)
}

test "a crab with bare arms is told to grow food, whatever is spared" {
  var climb = Climb(1)
  put_player(edit climb, Vector(400.0, 0.0))
  expect heard(edit climb, Intent { is_gripping: true }, 30s, sparing: spare(all: Strain.all))
    == [:out_of_reach, :starving]
}

test "a crab whose hair in the fringe can't grow is told to try another reach" {
  var climb = Climb(1)
  advance_for(edit climb, Intent { heading: Vector(0.0, 1.0) }, 2400ms)
  scorch_player(edit climb)
  gentle = Intent { is_waving: true, is_gripping: true, target: Vector(-20.0, 100.0) }
  advance_for(edit climb, gentle, 500ms)
  expect heard(edit climb, gentle, 2s) == [:sated]
}

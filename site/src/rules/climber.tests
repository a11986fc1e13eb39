import ./chimney { Ledge, Spot }
import ./farm { Farm }
import ./pose { Pose }

data Scene { climber: Climber, sea: Sea, colony: Colony }

const wave = Intent { is_waving: true }
const up = Intent { heading: Vector(0.0, 1.0) }
const left = Intent { heading: Vector(-1.0, 0.0) }

// There are two ledges in cold water, at heights of 200 and 350.
fn scene_at(x: F64, y: F64) -> Scene {
  ledges = [200.0, 350.0].map(top => Ledge { spot: Spot.of(Vector(300.0, top)), half_width: 60.0 })
  crab = Crab { pose: Pose { feet: Vector(x, y) }, farm: Farm(50) }
  Scene { climber: Climber { crab }, sea: Sea { tide: 0.0 }, colony: Colony(ledges, []) }
}

// The plume is kept from moving.
fn Scene.advance_for(edit self, intent: Intent, time: Duration) {
  for _ in 0..time.ms() / 20 { @climber.advance(intent, edit @sea, edit @colony, 0.02) }
}

fn Scene.feet(self) -> Vector { @climber.crab.pose.feet }

test "a crab that stops near a ledge grips it, sidesteps along it, and walks off its end" {
  var scene = scene_at(300.0, 100.0)
  scene.advance_for(up, 1s)
  expect scene.colony.player_ledge is none
  scene.advance_for(left, 540ms)
  expect scene.colony.player_ledge == 0 and scene.feet().y == 200.0
  scene.advance_for(left, 100ms)
  expect scene.colony.player_ledge is none
}

test "a ledge that a neighbor holds can't be gripped" {
  var scene = scene_at(300.0, 190.0)
  scene.colony = Colony(scene.colony.ledges, [scene.colony.ledges[0].spot])
  _ = scene.colony.move(0, [1, 0], 1)
  scene.advance_for(Intent {}, 1s)
  expect scene.colony.player_ledge is none and scene.feet().y == 190.0
}

test "waving stirs the water and pushes the crab away, until it falls to the ledge below" {
  var scene = scene_at(300.0, 350.0)
  scene.advance_for(wave, 4s)
  expect scene.climber.lean > 0.5 and scene.colony.player_ledge == 1
  expect scene.sea.eddies.size == 9
  scene.advance_for(wave, 1500ms)
  expect scene.climber.is_falling() and scene.colony.player_ledge is none
  scene.advance_for(Intent {}, 1s)
  expect scene.colony.player_ledge == 0 and scene.climber.lean == 0.0
}

test "reaching to the right pushes the crab to the left" {
  var scene = scene_at(300.0, 350.0)
  scene.advance_for(Intent { ..wave, target: Vector(100.0, 0.0) }, 3s)
  expect scene.climber.lean < -0.3
}

test "bare rock gives way sooner than a ledge" {
  var scene = scene_at(300.0, 800.0)
  scene.advance_for(wave, 2500ms)
  expect scene.climber.is_falling()
}

test "resting or gripping brings back the balance" {
  var scene = scene_at(300.0, 350.0)
  scene.advance_for(wave, 4s)
  scene.advance_for(each(Intent {}, Intent { ..left, is_waving: true, is_gripping: true }), 10s)
  expect scene.climber.lean == 0.0 and scene.feet() == Vector(300.0, 350.0)
}

fn energy_after(intent: Intent, y: F64) -> Int {
  var scene = scene_at(300.0, y)
  scene.advance_for(intent, 11s)
  scene.climber.crab.farm.energy
}

test "resting on a ledge is cheap, and clinging, gripping and climbing cost more" {
  expect energy_after(Intent {}, 350.0) == 48
  expect energy_after(Intent {}, 800.0) == 37
  expect energy_after(Intent { is_gripping: true }, 350.0) == 38
  expect energy_after(up, 350.0) == 20
}

test "the body warms on a dash through the plume, and cools beyond it" {
  var scene = scene_at(300.0, 800.0)
  scene.advance_for(left, 3500ms)
  expect 0.2 < scene.climber.heat < 0.5
  scene.advance_for(left, 5s)
  expect scene.climber.heat == 0.0
}

test "the body warms just where the water around it is above 14°C, and cools where it's below" {
  var seen = Set<Int>()
  for x in 0..300 {
    var scene = scene_at(F64(x), 800.0)
    scene.climber.heat = 0.5
    degrees = scene.sea.water_at(Vector(F64(x), 827.0)).degrees
    scene.advance_for(Intent {}, 20ms)
    expect (scene.climber.heat > 0.5, scene.climber.heat < 0.5) == (degrees > 14, degrees < 14)
    seen.add(degrees)
  }

  expect seen.has(13) and seen.has(14) and seen.has(15)
}

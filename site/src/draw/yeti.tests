import ../rules/farm { Farm, patch_count }
import ../rules/pose { Reach, widest_aim }
import ../rules/water { Water }
import ./camera { lowest_reach }

// The camera relies on this to keep the crab clear of the advice.
test "however a crab reaches and tilts, its claws and its longest hair stay above its lowest reach" {
  var farm = Farm(0)
  rich = List.filled(patch_count, Water { degrees: 15, mineral: :sulfur, richness: 100 })
  for _ in 0..800 { farm.soak(rich, 25) }
  expect farm.portions() == 96

  // The arms are mirror images, and the lowest is the one that's swung furthest round.
  for aim in [0.0, 1.0, 1.5, widest_aim] {
    for length in [0.0, 0.5, 0.75, 1.0] {
      for tilt in -6..=6 {
        for beat in 0..12 {
          reach = Reach { aim, length }
          pose = Pose {
            feet: Vector {},
            tilt: F64(tilt) / 2.0,
            reach,
            vigor: 1.0,
            beat: F64(beat) * pi / 6.0,
          }

          for side in [-1.0, 1.0] { expect pose.arm(side).claw.y - 24.0 > -lowest_reach }
          for i in 0..patch_count {
            expect hairs_of(Crab { pose, farm }, i, 0.0)
              .all(hair => hair.at(1.0).y - 1.0 > -lowest_reach)
          }
        }
      }
    }
  }
}

// The claims about hair take each patch's spot as given, so these check the spots.
import ./farm { patch_count }

fn spots_of(pose: Pose) -> List<Vector> { List.filled_by(patch_count, i => pose.patch_spot(i)) }

test "the patches run from shoulder to claw, on the left arm and then on the right" {
  // Each arm goes straight up by 122.22 from a shoulder at 41, and its elbow is 15.31 further out.
  spots = spots_of(Pose { feet: Vector(100.0, 1000.0), reach: Reach { length: 1.0, spread: 0.0 } })
  for (patch, x, y) in [
    (0, 79.4, 1059.3), (7, 81.1, 1151.7), (8, 120.6, 1059.3), (15, 118.9, 1151.7),
  ] {
    expect (spots[patch] - Vector(x, y)).length() < 0.1
  }
}

test "in any pose, each patch is on its own arm, a little beyond the last" (
  aim: i8,
  length: u8,
  tilt: i8,
  beat: u8,
  combing: u8,
) {
  pose = Pose {
    feet: Vector(-80.0, 700.0),
    tilt: F64(tilt) / 60.0,
    reach: Reach { aim: F64(aim) / 60.0, length: F64(length) / 255.0 },
    beat: F64(beat),
    vigor: 1.0,
    combing: F64(combing) / 255.0,
  }

  spots = spots_of(pose)
  for (side, first) in [(-1.0, 0), (1.0, 8)] {
    Arm { shoulder, elbow, claw } = pose.arm(side)
    var last = 0.0
    for i, spot in spots[first..first + 8] {
      (from, to, before) = if i < 4 { (shoulder, elbow, 0.0) } else { (elbow, claw, 63.0) }
      expect ((spot - from).length() + (to - spot).length()).is_near(63.0, 0.001)
      along = before + (spot - from).length()
      expect 10.0 < along - last < 20.0
      last = along
    }
  }
}

import ./vector { Vector }

// A crab that has held out its arms toward the plume for `seconds`, from `distance` to its right.
// It's low down, where one reach spans the whole fringe. The plume is kept from moving.
fn reaching_from(distance: F64, seconds: Int, is_waving: Bool) -> Crab {
  var sea = Sea { tide: 0.0 }
  reach = Reach { aim: -1.5, length: 1.0, is_waving }
  feet = Vector(sea.plume_x(230.0) + distance, 200.0)
  var crab = Crab { pose: Pose { feet, reach }, farm: Farm(50) }
  for _ in 0..seconds * 50 {
    sea.advance(0.02)
    sea.seconds = 0.0
    crab.dance(edit sea, reach, 0.0, 0.02)
    crab.soak(sea, 20)
  }

  crab
}

test "a crab can be bare at one shoulder, grow both strains and scorch a claw, all at once" {
  crab = reaching_from(150.0, 30, is_waving: false)
  (arm, far_shoulder) = (crab.farm.patches[..8], crab.farm.patches[8])
  expect far_shoulder.portions.is_empty() and not far_shoulder.is_scorched()
  expect arm.any(patch => patch.portions == [:seafoam])
  expect arm.any(patch => patch.portions == [:brimstone])
  expect arm[7].is_scorched()
}

test "waving grows food long before keeping still does" {
  expect reaching_from(170.0, 10, is_waving: false).farm.portions() == 0
  expect reaching_from(170.0, 10, is_waving: true).farm.portions() >= 12
}

test "waving in cold water grows nothing" {
  expect reaching_from(450.0, 10, is_waving: true).farm.portions() == 0
}

test "an arm's bones keep their length, wherever it's told to reach" (moves: List<(i8, i8, Bool)>) {
  var pose = Pose { feet: Vector {}, combing: 1.0 }
  for (aim, length, is_waving) in moves {
    _ = pose.follow(Reach { aim: F64(aim), length: F64(length), is_waving }, 0.0, 0.1)
    for side in [-1.0, 1.0] {
      arm = pose.arm(side)
      expect (arm.elbow - arm.shoulder).length().is_near(63.0, 0.001)
      expect (arm.claw - arm.elbow).length().is_near(63.0, 0.001)
    }
  }
}

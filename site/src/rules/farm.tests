const cold = Water { degrees: 2, mineral: :sulfur, richness: 0 }
const mild = Water { degrees: 12, mineral: :sulfur, richness: 100 }
const hot = Water { degrees: 30, mineral: :sulfur, richness: 50 }

// The first two patches have four portions of seafoam each, and the next two have two of brimstone.
fn grown(energy: Energy) -> Farm {
  waters = List.filled_by(patch_count, i => if i < 2 { mild } else if i < 4 { hot } else { cold })
  var farm = Farm(energy)
  for _ in 0..600 { farm.soak(waters, 20) }

  farm
}

fn sizes(farm: Farm) -> List<Int> { farm.patches[..5].map(patch => Int(patch.portions.size)) }

test "patches side by side grow by their own water" {
  farm = grown(50)
  expect sizes(farm) == [4, 4, 2, 2, 0]
  expect farm.portions_of(:seafoam) == 8 and farm.portions_of(:brimstone) == 4
}

test "a crab eats a mouthful, then what's left, and then nothing" {
  var farm = grown(50)
  expect farm.eat().size == 8
  expect (farm.energy, farm.portions()) == (58, 4)
  expect farm.eat().size == 4
  expect farm.eat().size == 0
  expect (farm.energy, farm.portions()) == (62, 0)
}

test "a crab that's nearly full takes only what it has room for, from the fullest patches" {
  var farm = grown(97)
  expect farm.eat().size == 3
  expect farm.energy == 100 and sizes(farm) == [2, 3, 2, 2, 0]
}

test "a meal takes the newest colors, and leaves the older bands and the buds as they were" {
  var farm = Farm(97)
  for (water, steps) in [(mild, 150), (hot, 300), (Water { ..mild, mineral: :iron }, 225)] {
    waters = List.filled_by(patch_count, i => if i == 3 or i == 12 { water } else { cold })
    for _ in 0..steps { farm.soak(waters, 20) }
  }

  expect farm.patches[3].portions == [:seafoam, :brimstone, :blush]
  meal = farm.next_meal()
  expect meal.map(bite => (bite.patch, bite.place, bite.strain))
    == [(3, 2, :blush), (12, 2, :blush), (3, 1, :brimstone)]
  expect farm.eat() == meal
  expect farm.patches[3].portions == [:seafoam]
  expect farm.patches[12].portions == [:seafoam, :brimstone]
  expect farm.patches[3].budding() == 0.5 and farm.patches[12].budding() == 0.5
}

import ./water { Degrees, Mineral, Percent }

fn soak(
  edit patch: Patch,
  seconds: Int,
  degrees: Degrees,
  mineral: Mineral = :sulfur,
  richness: Percent = 100,
) {
  for _ in 0..seconds * 50 {
    patch = patch.soaked(Water { degrees, mineral, richness }, 20)
  }
}

fn grown_at(degrees: Degrees) -> List<Strain> {
  var patch = Patch()
  soak(edit patch, 3, degrees)
  patch.portions
}

test "the temperature decides what grows" {
  expect grown_at(7) == []
  expect grown_at(8) == [:seafoam] and grown_at(21) == [:seafoam]
  expect grown_at(22) == [:brimstone] and grown_at(39) == [:brimstone]
  expect grown_at(40) == []
}

test "water that's a quarter as rich takes four times as long" {
  var patch = Patch()
  soak(edit patch, 11, 15, richness: 25)
  expect patch.portions == []
  soak(edit patch, 1, 15, richness: 25)
  expect patch.portions == [:seafoam]
}

test "a patch keeps what grew in order, and burns from the tip" {
  var patch = Patch()
  soak(edit patch, 3, 30)
  soak(edit patch, 3, 10, mineral: :iron)
  soak(edit patch, 3, 30, mineral: :methane)
  expect patch.portions == [:brimstone, :blush, :orchid]
  soak(edit patch, 1, 50)
  expect patch.portions == [:brimstone, :blush]
}

test "a full patch grows no more" {
  var patch = Patch()
  soak(edit patch, 60, 15)
  expect patch.portions.size == 6
}

test "a scorched patch has to heal before it grows again" {
  var patch = Patch()
  soak(edit patch, 2, 80)
  soak(edit patch, 14, 15)
  expect patch.is_scorched() and patch.portions == []
  soak(edit patch, 5, 15)
  expect not patch.is_scorched() and patch.portions == [:seafoam]
}

pub fn patch_of(portions: [Strain]) -> Patch { Patch { portions: portions.list() } }

import random
import ./hair { patch_of }
import ./sparing { spare }

const cold = Water { degrees: 2, mineral: :sulfur, richness: 0 }
const mild = Water { degrees: 12, mineral: :sulfur, richness: 100 }
const hot = Water { degrees: 30, mineral: :sulfur, richness: 50 }

// The first two patches have four portions of seafoam each, and the next two have two of brimstone.
fn grown(energy: Energy) -> Farm {
  waters = List.filled_by(patch_count, i => if i < 2 { mild } else if i < 4 { hot } else { cold })
  var farm = Farm(energy)
  for _ in 0..600 { farm.soak(waters, 20) }

  farm
}

fn sizes(farm: Farm) -> List<Int> { farm.patches[..5].map(patch => Int(patch.portions.size)) }

test "patches side by side grow by their own water" {
  farm = grown(50)
  expect sizes(farm) == [4, 4, 2, 2, 0]
  expect farm.portions_of(:seafoam) == 8 and farm.portions_of(:brimstone) == 4
}

test "a crab eats a mouthful, then what's left, and then nothing" {
  var farm = grown(50)
  expect farm.eat(Sparing()).size == 8
  expect (farm.energy, farm.portions()) == (58, 4)
  expect farm.eat(Sparing()).size == 4
  expect farm.eat(Sparing()).size == 0
  expect (farm.energy, farm.portions()) == (62, 0)
}

test "a crab that's nearly full takes only what it has room for, from the fullest patches" {
  var farm = grown(97)
  expect farm.eat(Sparing()).size == 3
  expect farm.energy == 100 and sizes(farm) == [2, 3, 2, 2, 0]
}

test "a meal takes the newest colors, and leaves the older bands and the buds as they were" {
  var farm = Farm(97)
  for (water, steps) in [(mild, 150), (hot, 300), (Water { ..mild, mineral: :iron }, 225)] {
    waters = List.filled_by(patch_count, i => if i == 3 or i == 12 { water } else { cold })
    for _ in 0..steps { farm.soak(waters, 20) }
  }

  expect farm.patches[3].portions == [:seafoam, :brimstone, :blush]
  meal = farm.next_meal(Sparing())
  expect meal.map(bite => (bite.patch, bite.place, bite.strain))
    == [(3, 2, :blush), (12, 2, :blush), (3, 1, :brimstone)]
  expect farm.eat(Sparing()) == meal
  expect farm.patches[3].portions == [:seafoam]
  expect farm.patches[12].portions == [:seafoam, :brimstone]
  expect farm.patches[3].budding() == 0.5 and farm.patches[12].budding() == 0.5
}

// The patches that aren't given are empty.
pub fn farm_of(energy: Energy, patches: [List<Strain>]) -> Farm {
  Farm { patches: List.filled_by(patch_count, i => patch_of(patches.get(i) else [])), energy }
}

test "a meal takes from under spared portions, which count toward a patch's fullness" {
  var farm =
    farm_of(97, [[:seafoam, :blush, :seafoam, :rust, :rust], [:blush, :lagoon, :lagoon, :lagoon]])
  expect farm.eat(spare(all: [:rust])).map(bite => (bite.patch, bite.place, bite.strain))
    == [(0, 2, :seafoam), (0, 1, :blush), (1, 3, :lagoon)]
  expect farm == farm_of(100, [[:seafoam, :rust, :rust], [:blush, :lagoon, :lagoon]])
}

test "a color that's set to six is eaten down to six, and not at all from six or fewer" {
  (had, left) = each((0, 0), (5, 5), (6, 6), (7, 6), (14, 6), (15, 7))
  var farm = farm_of(0, List.filled(had, [Strain.orchid].list()))
  expect farm.eat(spare(six: [:orchid])).size == had - left
  expect (farm.energy, farm.portions()) == (had - left, left)
}

// A slow, plain model of the meal that README.md gives. It returns each patch's portions, with none
// where one was eaten. Never share code between it and `Farm.eat`, or one slip would change both.
fn plain_meal(farm: Farm, six: [Strain], all: [Strain]) -> List<List<Strain?>> {
  var arms: List<List<Strain?>> = farm.patches.map(patch => patch.portions.map(it => some(it)))
  for _ in 0..min(8, 100 - farm.energy) {
    var edible = List<(Int, Int)>()
    for i, patch in arms {
      for place, portion in patch {
        strain = portion else continue
        count = arms.sum(other => other.count(it => it == strain))
        if not all.has(strain) and (count > 6 or not six.has(strain)) { edible.push((i, place)) }
      }
    }

    (i, place) =
      edible.max_by(((i, place)) => (arms[i].count(it => it is not none), -i, place)) else break
    arms[i][place] = none
  }

  arms
}

test "a meal takes what a plain model does, which is just what was marked" (seed: Int) {
  var rng = random.new(seed), six = List<Strain>(), all = List<Strain>()
  for strain in Strain.all {
    match rng.below(3) {
      0 => six.push(strain)
      1 => all.push(strain)
      else => {}
    }
  }

  (tallest, colors) = (1 + rng.below(6), 1 + rng.below(6))
  var farm = farm_of(
    rng.below(101),
    List.filled_by(
      patch_count,
      _ => List.filled_by(rng.below(tallest + 1), _ => Strain.all[rng.below(colors)]),
    ),
  )

  // Each patch gets some scorch or some growth of its own.
  farm.soak(List.filled_by(patch_count, i => Water { ..mild, degrees: 20 + 2 * i }), 25)
  sparing = spare(six: six, all: all)
  for _ in 0..13 {
    (before, marked, plain) = (farm, farm.next_meal(sparing), plain_meal(farm, six, all))
    expect farm.eat(sparing) == marked and farm.energy == before.energy + marked.size
    expect marked.size == plain.sum(patch => patch.count(it => it is none))
    for bite in marked {
      expect plain[bite.patch][bite.place] is none
      expect before.patches[bite.patch].portions[bite.place] == bite.strain
    }

    for i, patch in farm.patches {
      expect patch.portions == plain[i].filter_map(it => it)
      expect patch.budding() == before.patches[i].budding()
      expect patch.charring() == before.patches[i].charring()
    }
  }
}

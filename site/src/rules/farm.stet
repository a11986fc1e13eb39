// The food that a crab grows on its arms, and the energy that it gets by eating it.
import ./hair { Patch }
import ./sparing { Sparing }
import ./verdict { portions_for_a_color }
import ./water { Step, Strain, Water }

// The left arm's patches come first, and each arm's run from the shoulder to the claw.
pub const patches_per_arm = 8
pub const patch_count = 2 * patches_per_arm

// Energy is counted in portions.
pub const most_energy = 100
pub const mouthful = 8

pub type Energy = Int where 0 <= it <= most_energy

// A portion that a meal takes. `place` is how far from its patch's root it was before the meal.
pub data Bite { patch: Int, place: Int, strain: Strain }

// Other files can't write these fields, so `eat` is the only way to gain energy.
pub type Farm { pub readonly patches: List<Patch>, pub readonly energy: Energy }
  claim @patches.size == patch_count

pub fn Farm.new(energy: Energy) -> Farm {
  claim result.energy == energy and result.portions() == 0

  Farm { patches: [Patch(); patch_count].list(), energy }
}

pub fn Farm.portions(self) -> Int { @patches.sum(patch => patch.portions.size) }

pub fn Farm.portions_of(self, strain: Strain) -> Int {
  @patches.sum(patch => patch.portions.count(grown => grown == strain))
}

// Soaks each patch in its own water.
pub fn Farm.soak(edit self, waters: [Water], step: Step) {
  require waters.size == patch_count

  claim every i in 0..patch_count { @patches[i] == (old @patches)[i].soaked(waters[i], step) }
  claim @energy == old @energy

  for i in 0..patch_count { @patches[i] = @patches[i].soaked(waters[i], step) }
}

fn Farm.is_edible(self, strain: Strain, sparing: Sparing) -> Bool {
  claim result == may_eat(self, strain, sparing)

  match sparing.of(strain) {
    :nothing => true
    :six => @portions_of(strain) > portions_for_a_color
    :everything => false
  }
}

spec fn may_eat(farm: Farm, strain: Strain, sparing: Sparing) -> Bool {
  sparing.of(strain) == :nothing or (sparing.of(strain) == :six and amount(farm, strain) > 6)
}

pub spec fn amount(farm: Farm, strain: Strain) -> Int {
  farm.patches.sum(patch => patch.portions.count(grown => grown == strain))
}

// The portions that `eat` would take now.
pub fn Farm.next_meal(self, sparing: Sparing) -> List<Bite> {
  var trial = self
  trial.eat(sparing)
}

// One meal turns `before` into `after`. The arms lose just what the energy gains, which is eight
// portions unless the crab runs out of edible ones or of room.
pub spec fn is_meal(before: Farm, after: Farm, sparing: Sparing) -> Bool {
  gain = after.energy - before.energy
  before.portions() - after.portions() == gain
    and 0 <= gain <= 8
    and (gain == 8 or is_picked_clean(after, sparing) or after.energy == 100)
    and is_bitten(before, after, sparing, gain)
    and keeps_what_is_spared(before, after, sparing)
    and if every strain: Strain { sparing.of(strain) == :nothing } {
      takes_fullest_tips(before.patches, after.patches)
    }
}

pub spec fn is_picked_clean(farm: Farm, sparing: Sparing) -> Bool {
  every patch in farm.patches {
    every strain in patch.portions { not may_eat(farm, strain, sparing) }
  }
}

// `count` portions were taken one at a time, and each was judged afresh.
spec fn is_bitten(before: Farm, after: Farm, sparing: Sparing, count: Int) -> Bool {
  if count <= 0 { return identical(after.patches, before.patches) }
  any earlier: Farm, bite: Bite {
    is_bitten(before, earlier, sparing, count - 1)
      and is_next_bite(earlier, bite, sparing)
      and is_taken(earlier, after, bite)
  }
}

// It's an edible portion, and any other is in an emptier patch, or in one as full that comes later,
// or is nearer the same root.
spec fn is_next_bite(farm: Farm, bite: Bite, sparing: Sparing) -> Bool {
  is_best_of(farm, patch_count, bite, sparing)
}

spec fn is_best_of(farm: Farm, count: Int, bite: Bite, sparing: Sparing) -> Bool {
  require 0 <= count <= farm.patches.size

  is_on(farm, bite) and may_eat(farm, bite.strain, sparing) and every i in 0..count {
    patch = farm.patches[i]
    (size, most) = (patch.portions.size, farm.patches[bite.patch].portions.size)
    every place, strain in patch.portions {
      if may_eat(farm, strain, sparing) {
        size < most
          or (size == most and i > bite.patch)
          or (i == bite.patch and place <= bite.place)
      }
    }
  }
}

spec fn is_on(farm: Farm, bite: Bite) -> Bool {
  0 <= bite.patch < farm.patches.size
    and 0 <= bite.place < farm.patches[bite.patch].portions.size
    and farm.patches[bite.patch].portions[bite.place] == bite.strain
}

spec fn is_taken(before: Farm, after: Farm, bite: Bite) -> Bool {
  after.patches.size == before.patches.size and every i, patch in after.patches {
    if i == bite.patch {
      patch.is_combed_at(before.patches[i], bite.place)
    } else {
      identical(patch, before.patches[i])
    }
  }
}

// Each portion of `meal` was there, and no two are the same one. Each patch is left with just the
// others, in their order.
pub spec fn loses_just(before: Farm, after: Farm, meal: [Bite]) -> Bool {
  (every bite in meal { is_on(before, bite) })
    and (every j, bite in meal { not is_marked(meal[..j], bite.patch, bite.place) })
    and every i, patch in before.patches {
      after.patches[i].portions == unmarked(patch.portions, meal, i)
    }
}

spec fn is_marked(meal: [Bite], patch: Int, place: Int) -> Bool {
  any bite in meal { bite.patch == patch and bite.place == place }
}

spec fn unmarked(portions: [Strain], meal: [Bite], patch: Int) -> [Strain] {
  claim result.size <= portions.size

  tip = portions.last() else return []
  rest = unmarked(portions[..portions.size - 1], meal, patch)
  if is_marked(meal, patch, portions.size - 1) { rest } else { rest + [tip] }
}

// Nothing below a patch's lowest mark has moved.
proof fn unmarked_below(portions: [Strain], meal: [Bite], patch: Int) {
  require every bite in meal { bite.patch != patch or bite.place >= portions.size }

  claim unmarked(portions, meal, patch) == portions

  if portions.size > 0 { unmarked_below(portions[..portions.size - 1], meal, patch) }
}

// So one more mark, below all the others on its patch, takes out what's now at its place.
proof fn one_more_mark(portions: [Strain], meal: [Bite], next: Bite, patch: Int) {
  require every bite in meal { bite.patch != next.patch or bite.place > next.place }
  require next.place >= 0

  spec (had, has) = (unmarked(portions, meal, patch), unmarked(portions, meal + [next], patch))
  claim if patch == next.patch and next.place < portions.size {
    next.place < had.size
      and had[next.place] == portions[next.place]
      and has == had[..next.place] + had[next.place + 1..]
  } else {
    has == had
  }

  if portions.size > 0 {
    one_more_mark(portions[..portions.size - 1], meal, next, patch)
    if patch == next.patch and next.place == portions.size - 1 {
      unmarked_below(portions[..portions.size - 1], meal, patch)
    }
  }
}

// The harm that sparing is there to prevent.
spec fn keeps_what_is_spared(before: Farm, after: Farm, sparing: Sparing) -> Bool {
  every strain: Strain {
    (had, has) = (amount(before, strain), amount(after, strain))
    match sparing.of(strain) {
      :nothing => true
      :six => has >= min(had, 6)
      :everything => has == had
    }
  }
}

// Only tips are gone, and none was taken while another patch was fuller.
spec fn takes_fullest_tips(before: [Patch], after: [Patch]) -> Bool {
  after.size == before.size and every i, patch in after {
    patch.is_combed_from(before[i])
      and if patch.portions.size < before[i].portions.size {
        every other in after { other.portions.size <= patch.portions.size + 1 }
      }
  }
}

// Eats what isn't spared from the fullest patches, and returns the portions in the order that it
// took them.
pub fn Farm.eat(edit self, sparing: Sparing) -> List<Bite> {
  claim @energy == old @energy + result.size
  claim @portions() == old @portions() - result.size
  claim is_meal(old self, self, sparing)
  claim loses_just(old self, self, result)

  var meal = List<Bite>()
  while meal.size < mouthful and @energy < most_energy {
    invariant @energy == old @energy + meal.size and meal.size <= 8
    invariant is_bitten(old self, self, sparing, meal.size)
    invariant keeps_what_is_spared(old self, self, sparing)
    invariant if every strain: Strain { sparing.of(strain) == :nothing } {
      takes_fullest_tips(old @patches, @patches)
    }

    invariant loses_just(old self, self, meal)

    // Nothing edible is left above a bite, so the next from that patch is at its old place.
    invariant every taken in meal {
      every place, strain in @patches[taken.patch].portions {
        place < taken.place or not may_eat(self, strain, sparing)
      }
    }

    bite = @next_bite(sparing) else break
    prove every taken in meal { taken.patch != bite.patch or taken.place > bite.place }
    proof one_more_mark((old @patches)[bite.patch].portions, meal, bite, bite.patch)
    prove every i, patch in old @patches {
      i == bite.patch
        or unmarked(patch.portions, meal + [bite], i) == unmarked(patch.portions, meal, i)
    } by {
      one_more_mark(patch.portions, meal, bite, i)
    }

    @patches[bite.patch].comb(bite.place)
    @energy += 1
    meal.push(bite)
  }

  meal
}

// The outermost edible portion of the fullest patch that has one. Ties go to the earlier patch.
pub fn Farm.next_bite(self, sparing: Sparing) -> Bite? {
  claim match result {
    some(bite) => is_next_bite(self, bite, sparing)
    none => is_picked_clean(self, sparing)
  }

  var best: Bite? = none, most = 0
  for i, patch in @patches {
    invariant match best {
      some(bite) => bite.patch < i
        and is_best_of(self, i, bite, sparing)
        and most == @patches[bite.patch].portions.size
      none => most == 0 and every j in 0..i {
        every strain in @patches[j].portions { not may_eat(self, strain, sparing) }
      }
    }

    if patch.portions.size <= most { continue }
    place = patch.portions.find_last_where(strain => @is_edible(strain, sparing)) else continue
    best = Bite { patch: i, place, strain: patch.portions[place] }
    most = patch.portions.size
  }

  best
}

// Uses up one portion's worth of energy, if there's any left.
pub fn Farm.tire(edit self) {
  claim @energy == max(0, old @energy - 1) and @patches == old @patches

  if @energy > 0 { @energy -= 1 }
}

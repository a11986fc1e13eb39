// The food that a crab grows on its arms, and the energy that it gets by eating it.
import ./hair { Patch }
import ./sparing { Sparing }
import ./verdict { portions_for_a_color }
import ./water { Step, Strain, Water }

// The left arm's patches come first, and each arm's run from the shoulder to the claw.
pub const patches_per_arm = 8
pub const patch_count = 2 * patches_per_arm

// Energy is counted in portions.
pub const most_energy = 100
pub const mouthful = 8

pub type Energy = Int where 0 <= it <= most_energy

// A portion that a meal takes. `place` is how far from its patch's root it was before the meal.
pub data Bite { patch: Int, place: Int, strain: Strain }

// Other files can't write these fields, so `eat` is the only way to gain energy.
pub type Farm { pub readonly patches: List<Patch>, pub readonly energy: Energy }
  claim @patches.size == patch_count

pub fn Farm.new(energy: Energy) -> Farm {
  claim result.energy == energy and result.portions() == 0

  Farm { patches: [Patch(); patch_count].list(), energy }
}

pub fn Farm.portions(self) -> Int { @patches.sum(patch => patch.portions.size) }

pub fn Farm.portions_of(self, strain: Strain) -> Int {
  @patches.sum(patch => patch.portions.count(grown => grown == strain))
}

// Soaks each patch in its own water.
pub fn Farm.soak(edit self, waters: [Water], step: Step) {
  require waters.size == patch_count

  claim every i in 0..patch_count { @patches[i] == (old @patches)[i].soaked(waters[i], step) }
  claim @energy == old @energy

  for i in 0..patch_count { @patches[i] = @patches[i].soaked(waters[i], step) }
}

fn Farm.is_edible(self, strain: Strain, sparing: Sparing) -> Bool {
  claim result == may_eat(self, strain, sparing)

  match sparing.of(strain) {
    :nothing => true
    :six => @portions_of(strain) > portions_for_a_color
    :everything => false
  }
}

spec fn may_eat(farm: Farm, strain: Strain, sparing: Sparing) -> Bool {
  sparing.of(strain) == :nothing or (sparing.of(strain) == :six and amount(farm, strain) > 6)
}

spec fn amount(farm: Farm, strain: Strain) -> Int {
  farm.patches.sum(patch => patch.portions.count(grown => grown == strain))
}

// The portions that `eat` would take now.
pub fn Farm.next_meal(self, sparing: Sparing) -> List<Bite> {
  var trial = self
  trial.eat(sparing)
}

// One meal turns `before` into `after`. The arms lose just what the energy gains, which is eight
// portions unless the crab runs out of edible ones or of room.
pub spec fn is_meal(before: Farm, after: Farm, sparing: Sparing) -> Bool {
  gain = after.energy - before.energy
  before.portions() - after.portions() == gain
    and 0 <= gain <= 8
    and (gain == 8 or is_picked_clean(after, sparing) or after.energy == 100)
    and is_bitten(before, after, sparing, gain)
    and keeps_what_is_spared(before, after, sparing)
    and if every strain: Strain { sparing.of(strain) == :nothing } {
      takes_fullest_tips(before.patches, after.patches)
    }
}

spec fn is_picked_clean(farm: Farm, sparing: Sparing) -> Bool {
  every patch in farm.patches {
    every strain in patch.portions { not may_eat(farm, strain, sparing) }
  }
}

// `count` portions were taken one at a time, and each was judged afresh.
spec fn is_bitten(before: Farm, after: Farm, sparing: Sparing, count: Int) -> Bool {
  if count <= 0 { return identical(after.patches, before.patches) }
  any earlier: Farm, bite: Bite {
    is_bitten(before, earlier, sparing, count - 1)
      and is_next_bite(earlier, bite, sparing)
      and is_taken(earlier, after, bite)
  }
}

// It's an edible portion, and any other is in an emptier patch, or in one as full that comes later,
// or is nearer the same root.
spec fn is_next_bite(farm: Farm, bite: Bite, sparing: Sparing) -> Bool {
  is_on(farm, bite) and may_eat(farm, bite.strain, sparing) and every i, patch in farm.patches {
    (size, most) = (patch.portions.size, farm.patches[bite.patch].portions.size)
    every place, strain in patch.portions {
      if may_eat(farm, strain, sparing) {
        size < most
          or (size == most and i > bite.patch)
          or (i == bite.patch and place <= bite.place)
      }
    }
  }
}

spec fn is_on(farm: Farm, bite: Bite) -> Bool {
  0 <= bite.patch < farm.patches.size
    and 0 <= bite.place < farm.patches[bite.patch].portions.size
    and farm.patches[bite.patch].portions[bite.place] == bite.strain
}

spec fn is_taken(before: Farm, after: Farm, bite: Bite) -> Bool {
  after.patches.size == before.patches.size and every i, patch in after.patches {
    if i == bite.patch {
      patch.is_combed_at(before.patches[i], bite.place)
    } else {
      identical(patch, before.patches[i])
    }
  }
}

// The harm that sparing is there to prevent.
spec fn keeps_what_is_spared(before: Farm, after: Farm, sparing: Sparing) -> Bool {
  every strain: Strain {
    (had, has) = (amount(before, strain), amount(after, strain))
    match sparing.of(strain) {
      :nothing => true
      :six => has >= min(had, 6)
      :everything => has == had
    }
  }
}

// Only tips are gone, and none was taken while another patch was fuller.
spec fn takes_fullest_tips(before: [Patch], after: [Patch]) -> Bool {
  after.size == before.size and every i, patch in after {
    patch.is_combed_from(before[i])
      and if patch.portions.size < before[i].portions.size {
        every other in after { other.portions.size <= patch.portions.size + 1 }
      }
  }
}

// Eats what isn't spared from the fullest patches, and returns the portions in the order that it
// took them.
pub fn Farm.eat(edit self, sparing: Sparing) -> List<Bite> {
  claim @energy == old @energy + result.size
  claim @portions() == old @portions() - result.size
  claim is_meal(old self, self, sparing)

  var meal = List<Bite>()
  while meal.size < mouthful and @energy < most_energy {
    bite = @next_bite(sparing) else break
    @patches[bite.patch].comb(bite.place)
    @energy += 1
    meal.push(bite)
  }

  meal
}

// The outermost edible portion of the fullest patch that has one. Ties go to the earlier patch.
pub fn Farm.next_bite(self, sparing: Sparing) -> Bite? {
  claim match result {
    some(bite) => is_next_bite(self, bite, sparing)
    none => is_picked_clean(self, sparing)
  }

  var best: Bite? = none, most = 0
  for i, patch in @patches {
    if patch.portions.size <= most { continue }
    place = patch.portions.find_last_where(strain => @is_edible(strain, sparing)) else continue
    best = Bite { patch: i, place, strain: patch.portions[place] }
    most = patch.portions.size
  }

  best
}

// Uses up one portion's worth of energy, if there's any left.
pub fn Farm.tire(edit self) {
  claim @energy == max(0, old @energy - 1) and @patches == old @patches

  if @energy > 0 { @energy -= 1 }
}

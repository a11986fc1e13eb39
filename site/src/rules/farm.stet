// The food that a crab grows on its arms, and the energy that it gets by eating it.
import ./hair { Patch }
import ./sparing { Sparing }
import ./water { Step, Strain, Water }

// These have the spec functions that the claims here use, and the lemmas for their proofs.
part farm_spec, farm_lemmas

// The left arm's patches come first, and each arm's run from the shoulder to the claw.
pub const patches_per_arm = 8
pub const patch_count = 2 * patches_per_arm

// Energy is counted in portions.
pub const most_energy = 100
pub const mouthful = 8

// A strain counts as a color once the arms have this much of it. That's the six that can be spared.
pub const portions_for_a_color = 6

pub type Energy = Int where 0 <= it <= most_energy

// A portion that a meal takes. `place` is how far from its patch's root it was before the meal.
pub data Bite { patch: Int, place: Int, strain: Strain }

// Other files can't write these fields, so `eat` is the only way to gain energy.
pub type Farm { pub readonly patches: List<Patch>, pub readonly energy: Energy }
  claim @patches.size == patch_count

pub fn Farm.new(energy: Energy) -> Farm {
  claim result.energy == energy and result.portions() == 0

  Farm { patches: [Patch(); patch_count].list(), energy }
}

pub fn Farm.portions(self) -> Int { @patches.sum(patch => patch.portions.size) }

pub fn Farm.portions_of(self, strain: Strain) -> Int {
  @patches.sum(patch => patch.portions.count(grown => grown == strain))
}

// Soaks each patch in its own water.
pub fn Farm.soak(edit self, waters: [Water], step: Step) {
  require waters.size == patch_count

  claim every i in 0..patch_count { @patches[i] == (old @patches)[i].soaked(waters[i], step) }
  claim @energy == old @energy

  for i in 0..patch_count { @patches[i] = @patches[i].soaked(waters[i], step) }
}

// Uses up one portion's worth of energy, if there's any left.
pub fn Farm.tire(edit self) {
  claim @energy == max(0, old @energy - 1) and @patches == old @patches

  if @energy > 0 { @energy -= 1 }
}

// The portions that `eat` would take now.
pub fn Farm.next_meal(self, sparing: Sparing) -> List<Bite> {
  var trial = self
  trial.eat(sparing)
}

// Eats what isn't spared from the fullest patches, and returns the portions in the order that it
// took them.
pub fn Farm.eat(edit self, sparing: Sparing) -> List<Bite> {
  claim @energy == old @energy + result.size
  claim @portions() == old @portions() - result.size
  claim farm_ate_by_the_rule(old self, self, sparing)
  claim farm_lost_just_these(old self, self, result)

  var meal = List<Bite>()
  while meal.size < mouthful and @energy < most_energy {
    invariant @energy == old @energy + meal.size and meal.size <= 8
    invariant is_bitten(old self, self, sparing, meal.size)
    invariant keeps_what_is_spared(old self, self, sparing)
    invariant if every strain: Strain { sparing.of(strain) == :nothing } {
      takes_fullest_tips(old @patches, @patches)
    }

    invariant farm_lost_just_these(old self, self, meal)

    // Nothing edible is left above a bite, so the next from that patch is at its old place.
    invariant every taken in meal {
      every place, strain in @patches[taken.patch].portions {
        place < taken.place or not may_eat(self, strain, sparing)
      }
    }

    bite = @next_bite(sparing) else break
    prove every taken in meal { taken.patch != bite.patch or taken.place > bite.place }
    proof one_more_bite(old self, meal, bite)

    @patches[bite.patch].comb(bite.place)
    @energy += 1
    meal.push(bite)
  }

  meal
}

// The outermost edible portion of the fullest patch that has one. Ties go to the earlier patch.
pub fn Farm.next_bite(self, sparing: Sparing) -> Bite? {
  claim match result {
    some(bite) => is_next_bite(self, bite, sparing)
    none => is_picked_clean(self, sparing)
  }

  var best: Bite? = none, most = 0
  for i, patch in @patches {
    invariant match best {
      some(bite) => bite.patch < i
        and is_best_of(self, i, bite, sparing)
        and most == @patches[bite.patch].portions.size
      none => most == 0 and every j in 0..i {
        every strain in @patches[j].portions { not may_eat(self, strain, sparing) }
      }
    }

    if patch.portions.size <= most { continue }
    place = patch.portions.find_last_where(strain => @is_edible(strain, sparing)) else continue
    best = Bite { patch: i, place, strain: patch.portions[place] }
    most = patch.portions.size
  }

  best
}

fn Farm.is_edible(self, strain: Strain, sparing: Sparing) -> Bool {
  claim result == may_eat(self, strain, sparing)

  match sparing.of(strain) {
    :nothing => true
    :six => @portions_of(strain) > portions_for_a_color
    :everything => false
  }
}

// The food that a crab grows on its arms, and the energy that it gets by eating it.
import ./hair { Patch }
import ./water { Step, Strain, Water }

// The left arm's patches come first, and each arm's run from the shoulder to the claw.
pub const patches_per_arm = 8
pub const patch_count = 2 * patches_per_arm

// Energy is counted in portions.
pub const most_energy = 100
pub const mouthful = 8

pub type Energy = Int where 0 <= it <= most_energy

// A portion that a meal takes. `place` is how far from its patch's root it was before the meal.
pub data Bite { patch: Int, place: Int, strain: Strain }

// Other files can't write these fields, so `eat` is the only way to gain energy.
pub type Farm { pub readonly patches: List<Patch>, pub readonly energy: Energy }
  claim @patches.size == patch_count

pub fn Farm.new(energy: Energy) -> Farm {
  claim result.energy == energy and result.portions() == 0

  Farm { patches: [Patch(); patch_count].list(), energy }
}

pub fn Farm.portions(self) -> Int { @patches.sum(patch => patch.portions.size) }

pub fn Farm.portions_of(self, strain: Strain) -> Int {
  @patches.sum(patch => patch.portions.count(grown => grown == strain))
}

// Soaks each patch in its own water.
pub fn Farm.soak(edit self, waters: [Water], step: Step) {
  require waters.size == patch_count

  claim every i in 0..patch_count { @patches[i] == (old @patches)[i].soaked(waters[i], step) }
  claim @energy == old @energy

  for i in 0..patch_count { @patches[i] = @patches[i].soaked(waters[i], step) }
}

// The portions that `eat` would take now.
pub fn Farm.next_meal(self) -> List<Bite> {
  var trial = self
  trial.eat()
}

// One meal turns `before` into `after`. The arms lose just what the energy gains, which is eight
// portions unless the crab runs out of food or of room.
pub spec fn is_meal(before: Farm, after: Farm) -> Bool {
  gain = after.energy - before.energy
  before.portions() - after.portions() == gain
    and 0 <= gain <= 8
    and (gain == 8 or after.portions() == 0 or after.energy == 100)
    and takes_fullest_tips(before.patches, after.patches)
}

// Only tips are gone, and none was taken while another patch was fuller.
spec fn takes_fullest_tips(before: [Patch], after: [Patch]) -> Bool {
  after.size == before.size and every i, patch in after {
    patch.is_combed_from(before[i])
      and if patch.portions.size < before[i].portions.size {
        every other in after { other.portions.size <= patch.portions.size + 1 }
      }
  }
}

// Eats from the fullest patches, and returns the portions in the order that it took them.
pub fn Farm.eat(edit self) -> List<Bite> {
  claim @energy == old @energy + result.size
  claim @portions() == old @portions() - result.size
  claim is_meal(old self, self)

  var meal = List<Bite>()
  while meal.size < mouthful and @energy < most_energy and @portions() > 0 {
    patch = fullest(@patches)
    place = @patches[patch].portions.size - 1
    meal.push(Bite { patch, place, strain: @patches[patch].comb(place) })
    @energy += 1
  }

  meal
}

fn fullest(patches: [Patch]) -> Int {
  require not patches.is_empty()

  claim 0 <= result < patches.size
  claim every patch in patches { patch.portions.size <= patches[result].portions.size }

  var best = 0
  for i, patch in patches {
    if patch.portions.size > patches[best].portions.size { best = i }
  }

  best
}

// Uses up one portion's worth of energy, if there's any left.
pub fn Farm.tire(edit self) {
  claim @energy == max(0, old @energy - 1) and @patches == old @patches

  if @energy > 0 { @energy -= 1 }
}

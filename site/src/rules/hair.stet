// One patch of hair, and what the water does to it.
import ./water { Step, Strain, Water }

pub const most_portions = 6

// The richest water grows this much, which is one portion, in three seconds.
const portion_size = 300_000

// Scorch heals by 2 a millisecond, so the worst takes half a minute to fade.
const worst_scorch = 60_000
const healing_rate = 2

// `portions` runs from the root to the tip, so it keeps the order in which they grew. `bud` is the
// growth toward the next one.
pub type Patch { pub readonly portions: List<Strain> = [], bud: Int = 0, scorch: Int = 0 }
  claim @portions.size <= most_portions
  claim 0 <= @bud < portion_size and 0 <= @scorch <= worst_scorch

pub fn Patch.new() -> Patch {
  claim result.portions.is_empty() and not result.is_scorched()

  Patch {}
}

// Nothing grows on a scorched patch until it has healed.
pub fn Patch.is_scorched(self) -> Bool { @scorch >= worst_scorch / 2 }

// How burnt the hair looks, from 0 to 1.
pub fn Patch.charring(self) -> F64 { F64(@scorch) / F64(worst_scorch) }

// How near the next portion is, from 0 to 1.
pub fn Patch.budding(self) -> F64 { F64(@bud) / F64(portion_size) }

pub fn Patch.grows_in(self, water: Water) -> Bool {
  claim result
    == (8 <= water.degrees <= 39 and water.richness > 0 and @portions.size < 6 and @scorch < 30_000)

  water.strain() is not none and not @is_scorched() and @portions.size < most_portions
}

spec fn growth(patch: Patch) -> Int { patch.portions.size * portion_size + patch.bud }

// This patch after `step` in that water.
pub fn Patch.soaked(self, water: Water, step: Step) -> Patch {
  // Where it can grow, it grows by the water's richness, and what's new is the water's own strain.
  claim if @grows_in(water) { growth(result) == growth(self) + water.richness * step }
  claim every i, strain in result.portions {
    if i < @portions.size { strain == @portions[i] } else { water.strain() == strain }
  }

  // Scalding water always burns it, for as long as there's anything left to burn.
  claim if water.is_scalding() { growth(result) < growth(self) or growth(result) == 0 }
  claim if water.is_scalding() { result.scorch > @scorch or result.scorch == worst_scorch }

  // A brush with the smoke never strips a patch at once.
  claim result.portions.size >= @portions.size - 1

  // No other water harms it, and nothing comes from water that can't feed it.
  claim if not water.is_scalding() { result.scorch < @scorch or result.scorch == 0 }
  claim if not water.is_scalding() and not @grows_in(water) { growth(result) == growth(self) }

  var patch = self
  if water.is_scalding() {
    patch.burn((water.degrees - 30) * step)
    return patch
  }

  if @grows_in(water) and water.strain() is some(strain) {
    patch.grow(strain, water.richness * step)
  }

  patch.scorch = max(0, @scorch - healing_rate * step)
  patch
}

// Reaching deeper into the smoke never spares the hair.
pub proof fn hotter_water_burns_more(patch: Patch, smoke: Water, hotter: Water, step: Step) {
  require smoke.is_scalding() and smoke.degrees < hotter.degrees

  spec (burnt, worse) = (patch.soaked(smoke, step), patch.soaked(hotter, step))
  claim growth(worse) < growth(burnt) or growth(worse) == 0
  claim worse.scorch > burnt.scorch or worse.scorch == worst_scorch
}

fn Patch.grow(edit self, strain: Strain, amount: Int) {
  require 0 <= amount < portion_size and @portions.size < most_portions

  @bud += amount
  if @bud >= portion_size {
    @bud -= portion_size
    @portions.push(strain)
  }
}

// Heat chars the hair, and kills its bacteria from the tip down.
fn Patch.burn(edit self, heat: Int) {
  require 0 < heat < portion_size / 10

  @scorch = min(worst_scorch, @scorch + heat)
  @bud -= heat * 10
  if @bud < 0 {
    @bud = if @portions.pop() is none { 0 } else { @bud + portion_size }
  }
}

// Takes out the portion at `place`, and the rest close up.
pub fn Patch.comb(edit self, place: Int) {
  require 0 <= place < @portions.size

  claim @is_combed_at(old self, place)

  @portions.remove(place)
}

// This patch is just as `before` was, except that the portion at `place` is gone.
pub spec fn Patch.is_combed_at(self, before: Patch, place: Int) -> Bool {
  0 <= place < before.portions.size
    and @portions == before.portions[..place] + before.portions[place + 1..]
    and @bud == before.bud
    and @scorch == before.scorch
}

// This patch is just as `before` was, except that portions may be gone from its tip.
pub spec fn Patch.is_combed_from(self, before: Patch) -> Bool {
  @portions.size <= before.portions.size
    and @bud == before.bud
    and @scorch == before.scorch
    and every i, strain in @portions { strain == before.portions[i] }
}

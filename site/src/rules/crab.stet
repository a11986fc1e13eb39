// What the player and the neighbors have in common.
import ./farm { Bite, Farm, farm_ate_by_the_rule, farm_lost_just_these, patch_count }
import ./pose { Pose, Reach }
import ./sea { Sea }
import ./sparing { Sparing }
import ./water { Step }

const plenty = 70

// `weariness` is the part of a portion that has been used up, and not yet taken from the energy.
pub data Crab { pose: Pose, farm: Farm, weariness: F64 = 0.0 }

pub fn Crab.soak(edit self, sea: Sea, step: Step) {
  // Each patch grows or scorches by the water at its own spot, and by nothing else.
  claim every i in 0..patch_count {
    @farm.patches[i] == (old @farm).patches[i].soaked(sea.water_at(@pose.patch_spot(i)), step)
  }

  claim @farm.energy == old @farm.energy

  @farm.soak(@waters(sea), step)
}

// The water at each patch.
pub fn Crab.waters(self, sea: Sea) -> List<water.Water> {
  List.filled_by(patch_count, i => sea.water_at(@pose.patch_spot(i)))
}

pub fn Crab.dance(edit self, edit sea: Sea, reach: Reach, tilt: F64, seconds: F64) {
  // Dancing can stir the sea, but does nothing else to it.
  claim identical(sea, Sea { ..old sea, eddies: sea.eddies })

  if @pose.follow(reach, tilt, seconds) is some(eddy) { sea.eddies.push(eddy) }
}

pub fn Crab.toil(edit self, portions: F64) {
  @weariness += portions
  if @weariness >= 1.0 {
    @weariness -= 1.0
    @farm.tire()
  }
}

// Its farm had one meal by the rule. It may have begun to comb its arms, but hasn't otherwise
// moved.
pub spec fn crab_ate_in_place(before: Crab, after: Crab, sparing: Sparing) -> Bool {
  farm_ate_by_the_rule(before.farm, after.farm, sparing)
    and (identical(after.pose, before.pose)
      or (before.pose.combing == 0.0
        and identical(after.pose, Pose { ..before.pose, combing: 1.0 })))
}

// The crab ate in place, and what it took is `meal`, which is what the chart would have marked.
pub spec fn crab_ate_what_was_marked(
  before: Crab,
  after: Crab,
  sparing: Sparing,
  meal: [Bite],
) -> Bool {
  crab_ate_in_place(before, after, sparing)
    and meal == before.farm.next_meal(sparing)
    and farm_lost_just_these(before.farm, after.farm, meal)
    and after.farm.energy == before.farm.energy + meal.size
}

pub fn Crab.eat(edit self, sparing: Sparing) -> List<Bite> {
  claim crab_ate_in_place(old self, self, sparing)
  claim result == (old @farm).next_meal(sparing)

  meal = @farm.eat(sparing)
  if meal.size > 0 and @pose.combing == 0.0 { @pose.combing = 1.0 }
  meal
}

// A neighbor feeds itself. It uses up a portion a second, and eats once it has plenty. It
// spares nothing.
pub fn Crab.graze(edit self, sea: Sea, step: Step) {
  claim has_grazed(old self, self, sea, step)

  @soak(sea, step)
  @toil(F64(step) / 1000.0)
  if @farm.portions() > plenty { _ = @eat(Sparing()) }
}

// Each patch was soaked at its own spot, and then the crab ate just if it had over 70 portions.
pub spec fn has_grazed(before: Crab, after: Crab, sea: Sea, step: Step) -> Bool {
  any unfed: Crab {
    is_soaked(before, unfed, sea, step)
      and unfed.farm.energy == energy_left(before, F64(step) / 1000.0)
      and if unfed.farm.portions() > 70 {
        crab_ate_in_place(unfed, after, Sparing())
      } else {
        identical(after, unfed)
      }
  }
}

pub spec fn is_soaked(before: Crab, after: Crab, sea: Sea, step: Step) -> Bool {
  every i, patch in before.farm.patches {
    after.farm.patches[i] == patch.soaked(sea.water_at(after.pose.patch_spot(i)), step)
  }
}

// This is kept apart from `Crab.toil`, which it checks.
spec fn energy_left(crab: Crab, effort: F64) -> Int {
  if crab.weariness + effort >= 1.0 { max(0, crab.farm.energy - 1) } else { crab.farm.energy }
}

// The bearing that puts a crab's arms in the nearer fringe. A billow can still catch its claws.
pub fn Crab.aim_at_plume(self, sea: Sea) -> F64 {
  body = @pose.body()
  to_middle = sea.plume_x(body.y + 60.0) - body.x
  to_fringe = to_middle - to_middle.clamp(-110.0, 110.0)
  (to_fringe / 120.0).clamp(-1.3, 1.3)
}

// What the player and the neighbors have in common.
import ./farm { Farm, patch_count }
import ./pose { Pose, Reach }
import ./sea { Sea }
import ./water { Step }

// `weariness` is the part of a portion that has been used up, and not yet taken from the energy.
pub data Crab { pose: Pose, farm: Farm, weariness: F64 = 0.0 }

pub fn Crab.soak(edit self, sea: Sea, step: Step) {
  // Each patch grows or scorches by the water at its own spot, and by nothing else.
  claim every i in 0..patch_count {
    @farm.patches[i] == (old @farm).patches[i].soaked(sea.water_at(@pose.patch_spot(i)), step)
  }

  claim @farm.energy == old @farm.energy

  @farm.soak(@waters(sea), step)
}

// The water at each patch.
pub fn Crab.waters(self, sea: Sea) -> List<water.Water> {
  List.filled_by(patch_count, i => sea.water_at(@pose.patch_spot(i)))
}

pub fn Crab.dance(edit self, edit sea: Sea, reach: Reach, tilt: F64, seconds: F64) {
  if @pose.follow(reach, tilt, seconds) is some(eddy) { sea.eddies.push(eddy) }
}

pub fn Crab.toil(edit self, portions: F64) {
  @weariness += portions
  if @weariness >= 1.0 {
    @weariness -= 1.0
    @farm.tire()
  }
}

pub fn Crab.eat(edit self) -> Int {
  meal = @farm.eat()
  if meal > 0 and @pose.combing == 0.0 { @pose.combing = 1.0 }
  meal
}

// The bearing that puts a crab's arms in the nearer fringe, and keeps its claws out of the smoke.
pub fn Crab.aim_at_plume(self, sea: Sea) -> F64 {
  body = @pose.body()
  to_middle = sea.plume_x(body.y + 60.0) - body.x
  to_fringe = to_middle - to_middle.clamp(-110.0, 110.0)
  (to_fringe / 120.0).clamp(-1.3, 1.3)
}

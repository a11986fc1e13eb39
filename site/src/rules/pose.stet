// Where each part of a crab is. The hair is soaked and drawn at the same points.
import math { pi, tau }
import ./farm { patches_per_arm }
import ./noise { mix }
import ./sea { Eddy }
import ./vector { Vector }

pub const body_height = 27.0
pub const widest_aim = 1.9
const bone_length = 63.0
const waves_per_second = 1.15

// What a crab wants of its arms. `aim` is a bearing, `length` runs from 0 for tucked in to 1 for
// stretched out, and `spread` is the angle from the aim to each arm.
pub data Reach { aim: F64 = 0.0, length: F64 = 0.25, spread: F64 = 0.18, is_waving: Bool = false }

// `beat` and `gait` are how far the arms and the legs have gone through their cycles, in radians.
// `vigor` is how hard the arms are waving, and `combing` falls from 1 to 0 during a meal.
pub data Pose {
  feet: Vector,
  tilt: F64 = 0.0,
  reach: Reach = Reach {},
  beat: F64 = 0.0,
  vigor: F64 = 0.0,
  gait: F64 = 0.0,
  combing: F64 = 0.0,
}

pub data Arm { shoulder: Vector, elbow: Vector, claw: Vector }

// The point that's `share` of the way from the shoulder to the claw.
pub fn Arm.at(self, share: F64) -> Vector {
  if share < 0.5 {
    @shoulder.mixed(@elbow, share * 2.0)
  } else {
    @elbow.mixed(@claw, share * 2.0 - 1.0)
  }
}

pub fn Pose.body(self) -> Vector { @feet + Vector(0.0, body_height) }

// Where a point of the shell is, given where it would be from the middle of an upright crab.
pub fn Pose.on_body(self, x: F64, y: F64) -> Vector { @body() + Vector(x, y).turned(@tilt) }

// `side` is -1 for the left arm, and 1 for the right.
pub fn Pose.arm(self, side: F64) -> Arm {
  shoulder = @on_body(side * 16.0, 14.0)
  swing = 0.36 * @vigor * (@beat + 0.45 * side).sin()
  to_mouth = (@combing * pi).sin()
  bearing = mix(@reach.aim + side * @reach.spread + swing, @tilt - side * 0.15, to_mouth)
  span = bone_length * mix(mix(1.1, 1.94, @reach.length), 0.6, to_mouth)
  claw = shoulder + Vector.toward(bearing) * span

  // The elbow sticks out by as much as keeps both bones their length.
  bend = (bone_length * bone_length - span * span / 4.0).sqrt()
  elbow = shoulder.mixed(claw, 0.5) + Vector.toward(bearing + side * pi / 2.0) * bend
  Arm { shoulder, elbow, claw }
}

pub fn side_of(patch: Int) -> F64 {
  if patch < patches_per_arm { -1.0 } else { 1.0 }
}

// How far along its arm a patch is.
pub fn share_of(patch: Int) -> F64 { 0.15 + 0.108 * F64(patch % patches_per_arm) }

pub fn Pose.patch_spot(self, patch: Int) -> Vector { @arm(side_of(patch)).at(share_of(patch)) }

// Eases toward the wanted reach and tilt. Each stroke of the arms ends by shedding an eddy.
pub fn Pose.follow(edit self, wanted: Reach, tilt: F64, seconds: F64) -> Eddy? {
  ease = min(1.0, 7.0 * seconds)
  @reach = Reach {
    aim: mix(@reach.aim, wanted.aim.clamp(-widest_aim, widest_aim), ease),
    length: mix(@reach.length, wanted.length.clamp(0.0, 1.0), ease),
    spread: mix(@reach.spread, wanted.spread, ease),
    is_waving: wanted.is_waving,
  }

  @tilt = mix(@tilt, tilt + 0.3 * @reach.aim, ease)
  @vigor = mix(@vigor, if wanted.is_waving { 1.0 } else { 0.0 }, ease)
  @combing = max(0.0, @combing - 2.0 * seconds)
  if not wanted.is_waving { return none }

  stroke = (@beat / pi).floor()
  @beat += tau * waves_per_second * seconds
  if (@beat / pi).floor() == stroke { return none }
  Eddy { center: @arm(-1.0).at(0.6).mixed(@arm(1.0).at(0.6), 0.5), spin: @beat.cos().sign() }
}

pub fn Pose.walk_to(edit self, feet: Vector) {
  @gait += 0.16 * (feet - @feet).length()
  @feet = feet
}

// A crab only goes sideways, so it turns its side to the way that it's climbing.
pub fn tilt_for(heading: Vector) -> F64 {
  if heading.y == 0.0 { return 0.0 }
  slope = heading.y.atan2(heading.x.abs())
  0.75 * (if heading.x < 0.0 { slope } else { -slope })
}

// The player's crab: its footing, its balance and its temperature.
import ./chimney
import ./colony { Colony }
import ./crab { Crab }
import ./pose { Reach }
import ./sea { Sea }
import ./vector { Vector }

const sideways_speed = 135.0
const upward_speed = 78.0
const sinking_speed = 185.0
const fall_seconds = 1.1

// A crab can catch a ledge that's this far above or below its feet.
const gripping_range = 34.0

// The body warms in any water that's above this, and cools below it.
pub const comfortable_degrees = 14

// What each effort costs, in portions a second.
const living_cost = 0.2
const waving_cost = 0.2
const clinging_cost = 1.0
const climbing_cost = 1.6
const gripping_cost = 0.9

// What the player is asking for. Each part of `heading` is -1, 0 or 1. `target` is where to reach,
// measured from the body, and without one the arms go toward the plume.
pub data Intent {
  heading: Vector = Vector {},
  target: Vector? = none,
  is_waving: Bool = false,
  is_gripping: Bool = false,
}

// The crab slips when `lean` gets to -1 or 1, and is overcome when `heat` gets to 1.
pub data Climber { crab: Crab, lean: F64 = 0.0, heat: F64 = 0.0, seconds_to_fall: F64 = 0.0 }

pub fn Climber.is_falling(self) -> Bool { @seconds_to_fall > 0.0 }

pub fn Climber.has_footing(self, colony: Colony) -> Bool {
  colony.player_ledge is not none or @crab.pose.feet.y == 0.0
}

pub fn Climber.degrees(self, sea: Sea) -> Int { sea.water_at(@crab.pose.body()).degrees }

pub fn Climber.advance(
  edit self,
  intent: Intent,
  edit sea: Sea,
  edit colony: Colony,
  seconds: F64,
) {
  // The player can stir the sea and hold a ledge, but can't turn the tide or push a neighbor.
  claim identical(sea, Sea { ..old sea, eddies: sea.eddies })
  claim identical(colony.ledges, old colony.ledges) and colony.neighbors == old colony.neighbors

  @warm(@degrees(sea), seconds)
  if @is_falling() { return @fall(edit sea, edit colony, seconds) }

  heading = if intent.is_gripping { Vector {} } else { intent.heading }
  @scuttle(heading, edit colony, seconds)
  has_footing = @has_footing(colony)
  tilt = if has_footing { 0.0 } else { pose.tilt_for(heading) }
  @crab.dance(edit sea, @reach_for(intent, sea, tilt), tilt + 0.85 * @lean, seconds)
  @crab.toil(effort(intent, heading, has_footing) * seconds)
  @balance(intent, has_footing, seconds)
  if @lean.abs() >= 1.0 {
    @seconds_to_fall = fall_seconds
    colony.let_go()
  }
}

fn Climber.warm(edit self, degrees: Int, seconds: F64) {
  excess = F64(degrees - comfortable_degrees)
  @heat = (@heat + seconds * excess / (if excess > 0.0 { 210.0 } else { 80.0 })).clamp(0.0, 1.0)
}

fn Climber.scuttle(edit self, heading: Vector, edit colony: Colony, seconds: F64) {
  stride = Vector(heading.x * sideways_speed, heading.y * upward_speed) * seconds
  var feet = chimney.on_rock(@crab.pose.feet + stride)
  colony.let_go()
  if heading.y == 0.0 and catch_ledge(edit colony, feet) is some(top) {
    feet.y += (top - feet.y).clamp(-sinking_speed * seconds, sinking_speed * seconds)
  }

  @crab.pose.walk_to(chimney.on_rock(feet))
}

// Grips a free ledge that's within range of `feet`, and returns its height.
fn catch_ledge(edit colony: Colony, feet: Vector) -> F64? {
  found = try colony.ledges.find_where(
    ledge => ledge.spans(feet.x) and (ledge.spot.point().y - feet.y).abs() <= gripping_range
  )
  if colony.grip(found) { colony.ledges[found].spot.point().y } else { none }
}

fn Climber.reach_for(self, intent: Intent, sea: Sea, tilt: F64) -> Reach {
  if not intent.is_waving { return Reach { aim: tilt * 0.7, length: 0.0, spread: 0.12 } }
  match intent.target {
    some(target) => Reach {
      aim: target.bearing(),
      length: (target.length() - 60.0) / 70.0,
      is_waving: true,
    }
    none => Reach { aim: @crab.aim_at_plume(sea), length: 0.9, is_waving: true }
  }
}

fn effort(intent: Intent, heading: Vector, has_footing: Bool) -> F64 {
  var cost = living_cost
  if intent.is_waving { cost += waving_cost }
  if intent.is_gripping { cost += gripping_cost }
  if not has_footing { cost += clinging_cost }
  if heading.y > 0.0 { cost += climbing_cost }
  cost
}

// The water pushes a crab away from where it waves, and rocks it with each stroke. The further it
// leans, the faster it goes.
fn Climber.balance(edit self, intent: Intent, has_footing: Bool, seconds: F64) {
  if intent.is_gripping or not intent.is_waving {
    @lean -= @lean.clamp(-0.65 * seconds, 0.65 * seconds)
    return
  }

  aim = @crab.pose.reach.aim
  recoil = (0.07 + 0.05 * aim.sin().abs()).copysign(-aim)
  push = recoil + 0.17 * @lean - 0.3 * @crab.pose.beat.cos()
  @lean = (@lean + push * seconds * (if has_footing { 1.0 } else { 2.4 })).clamp(-1.0, 1.0)
}

// A crab tumbles until it lands on a free ledge, or has had time to catch the rock.
fn Climber.fall(edit self, edit sea: Sea, edit colony: Colony, seconds: F64) {
  @seconds_to_fall -= seconds
  feet = chimney.on_rock(@crab.pose.feet + Vector(50.0 * @lean, -sinking_speed) * seconds)
  @crab.pose.walk_to(feet)
  @crab.dance(edit sea, Reach { aim: @lean, length: 0.7, spread: 0.9 }, 1.5 * @lean, seconds)
  @crab.toil(living_cost * seconds)

  is_clear_of_its_ledge = (fall_seconds - @seconds_to_fall) * sinking_speed > 2.0 * gripping_range
  has_landed = is_clear_of_its_ledge and catch_ledge(edit colony, feet) is not none
  if has_landed or not @is_falling() {
    @seconds_to_fall = 0.0
    @lean = 0.0
  }
}

// One whole climb, from the seabed to the summit.
import random
import ./chimney
import ./climber { Climber, Intent }
import ./colony { Colony, Neighbor, is_round }
import ./crab { Crab, crab_ate_what_was_marked, has_grazed, is_soaked }
import ./farm { Bite, Farm, farm_ate_by_the_rule, farm_lost_just_these, is_picked_clean }
import ./mats { Mat }
import ./pose { Pose, Reach }
import ./sea { Sea }
import ./sparing { Sparing }
import ./vector { Vector }
import ./water { Step }

const first_energy = 50
const neighbor_count = 14

pub type Outcome = summit | overheated | starved

// `neighbors` has the bodies of the colony's neighbors, in the same order. `mats` says how good
// each ledge has been lately, from 0 to 1, which shows as a mat of bacteria on it.
// Other files can't write these fields, so the page can't change a climb except by its rules.
pub type Climb {
  pub readonly sea: Sea,
  pub readonly colony: Colony,
  pub readonly mats: List<Mat>,
  pub readonly neighbors: List<Crab>,
  pub readonly player: Climber,
  pub readonly outcome: Outcome? = none,
}
  claim @mats.size == @colony.ledges.size and @neighbors.size == @colony.neighbors.size
  // Each neighbor's body, which is what's drawn and soaked, is at its place in the colony.
  claim every who, crab in @neighbors {
    identical(crab.pose.feet, @colony.neighbors[who].spot.point())
  }

pub fn Climb.new(seed: Int) -> Climb {
  claim result.neighbors.size == 14
  claim every i, ledge in result.colony.ledges {
    result.mats[i] == mats.quality(mats.degrees_at(ledge, result.sea))
  }

  var rng = random.new(seed)
  sea = Sea { tide: 1000.0 * rng.float() }
  ledges = chimney.grow_ledges(edit rng)
  spots = List.filled_by(neighbor_count, i => ledges[2 + i * ledges.size / neighbor_count].spot)
  Climb {
    sea,
    colony: Colony(ledges, spots),
    mats: ledges.map(ledge => mats.quality(mats.degrees_at(ledge, sea))),
    neighbors: spots.map(spot => new_crab(spot.point())),
    player: Climber { crab: new_crab(Vector(ledges[1].spot.point().x, 0.0)) },
  }
}

fn new_crab(feet: Vector) -> Crab { Crab { pose: Pose { feet }, farm: Farm(first_energy) } }

pub fn Climb.meters(self) -> F64 { @player.crab.pose.feet.y / chimney.units_per_meter }

pub fn Climb.eat(edit self, sparing: Sparing) -> List<Bite> {
  claim @player.crab.farm.energy == old @player.crab.farm.energy + result.size
  claim @player.crab.farm.portions() == old @player.crab.farm.portions() - result.size

  // During a climb a meal is never refused, and afterward the arms are kept for the judging.
  claim if old @outcome is none {
    farm_ate_by_the_rule(old @player.crab.farm, @player.crab.farm, sparing)
  } else {
    identical(self, old self)
  }

  // It takes just the portions that the chart marks.
  claim if old @outcome is none { result == (old @player).crab.farm.next_meal(sparing) }
  claim farm_lost_just_these(old @player.crab.farm, @player.crab.farm, result)

  // Nothing changes but the player's crab.
  claim identical(self, Climb { ..old self, player: Climber { ..old @player, crab: @player.crab } })

  if @outcome is none { @player.crab.eat(sparing) } else { [] }
}

// A meal that the crab had by itself. `unfed` is the player just before it.
pub data OwnMeal { unfed: Climber, bites: List<Bite> }

// Takes one step, and returns the meal that the crab then had by itself, if any.
pub fn Climb.advance(edit self, intent: Intent, sparing: Sparing, step: Step) -> OwnMeal? {
  // Whatever the player does, no energy comes without eating.
  claim match result {
    none => @player.crab.farm.energy <= old @player.crab.farm.energy
    some(meal) => @player.crab.farm.energy == meal.bites.size
  }

  // Each patch changes only by the water at its own spot, and then by any meal.
  claim if old @outcome is none {
    match result {
      none => is_soaked(old @player.crab, @player.crab, @sea, step)
      some(meal) => is_soaked(old @player.crab, meal.unfed.crab, @sea, step)
        and crab_ate_what_was_marked(meal.unfed.crab, @player.crab, sparing, meal.bites)
    }
  }

  // A crab is never left too weak while it has food that it may eat.
  claim if @outcome is none and @player.crab.farm.energy == 0 {
    is_picked_clean(@player.crab.farm, sparing)
  }

  // Nor does it lose any to a meal that it doesn't need.
  claim if result is some(meal) {
    @outcome is none
      and old @player.crab.farm.energy <= 1
      and meal.unfed.crab.farm.energy == 0
      and not meal.bites.is_empty()
  }

  claim is_a_step_later(old @sea, @sea, step)
  claim colony_follows_water(old self, self, step)
  claim neighbors_graze(old self, self, step)

  // A climb ends as soon as it should and no sooner, and then its result and its hair stand.
  claim if old @outcome is none {
    is_outcome_of(@player, @outcome)
  } else {
    @outcome == old @outcome and @player.crab.farm == old @player.crab.farm
  }

  @advance_scenery(step)
  @advance_player(intent, step)
  @feed_neighbors(step)
  prove if old @outcome is none { is_soaked(old @player.crab, @player.crab, @sea, step) }

  // The outcome is settled by now, so a climb that has just ended has no meal.
  if @outcome is not none or @player.crab.farm.energy > 0 { return none }
  if @player.crab.farm.next_bite(sparing) is none { return none }
  unfed = @player
  bites = @eat(sparing)
  OwnMeal { unfed, bites }
}

fn Climb.advance_player(edit self, intent: Intent, step: Step) {
  claim identical(@sea, Sea { ..old @sea, eddies: @sea.eddies })

  seconds = F64(step) / 1000.0
  if @outcome is some(outcome) { return @take_last_pose(outcome, seconds) }

  @player.advance(@within_strength(intent), edit @sea, edit @colony, seconds)
  @player.crab.soak(@sea, step)
  @outcome = outcome_for(@player)
}

// A crab with no energy can still get out of the way, but can't climb, wave or grip.
fn Climb.within_strength(self, intent: Intent) -> Intent {
  if @player.crab.farm.energy > 0 { return intent }
  Intent { heading: Vector(intent.heading.x, min(0.0, intent.heading.y)) }
}

// A crab that gets to the summit has won, however hot or hungry it is. This is kept apart from
// `outcome_for`, which it checks.
spec fn is_outcome_of(player: Climber, outcome: Outcome?) -> Bool {
  is_on_top = player.crab.pose.feet.y >= 3000.0
  is_too_hot = player.heat >= 1.0
  has_nothing = player.crab.farm.energy == 0
    and every patch in player.crab.farm.patches { patch.portions.is_empty() }
  match outcome {
    some(:summit) => is_on_top
    some(:overheated) => is_too_hot and not is_on_top
    some(:starved) => has_nothing and not is_on_top
    none => not (is_on_top or is_too_hot or has_nothing)
  }
}

fn outcome_for(player: Climber) -> Outcome? {
  if player.crab.pose.feet.y >= chimney.summit { return :summit }
  if player.heat >= 1.0 { return :overheated }
  if player.crab.farm.energy == 0 and player.crab.farm.portions() == 0 { return :starved }
  none
}

// At the summit the crab shows off, and otherwise it droops. Its hair stays as it was.
fn Climb.take_last_pose(edit self, outcome: Outcome, seconds: F64) {
  edit crab = @player.crab
  if outcome != :summit {
    return crab.dance(edit @sea, Reach { spread: 1.9 }, 0.2, seconds)
  }

  sway = (@sea.seconds * 1.8).sin()
  crab.pose.walk_to(crab.pose.feet.mixed(Vector(22.0 * sway, chimney.summit), 2.0 * seconds))
  crab.dance(edit @sea, Reach { length: 0.9, spread: 0.55, is_waving: true }, -0.15 * sway, seconds)
}

// Before the climb starts, the crab just waves. That costs nothing and grows nothing.
pub fn Climb.warm_up(edit self, step: Step) {
  claim @player.crab.farm == old @player.crab.farm and @outcome == old @outcome
  claim is_a_step_later(old @sea, @sea, step)
  claim colony_follows_water(old self, self, step)
  claim neighbors_graze(old self, self, step)

  @advance_scenery(step)
  @player.crab.dance(
    edit @sea,
    Reach { length: 0.5, spread: 0.4, is_waving: true },
    0.0,
    F64(step) / 1000.0,
  )
  @feed_neighbors(step)
}

// The sea that the other claims go by is the same one, a step later.
spec fn is_a_step_later(before: Sea, after: Sea, step: Step) -> Bool {
  identical(after.tide, before.tide)
    and identical(after.seconds, before.seconds + F64(step) / 1000.0)
}

// Each mat follows the water at its own ledge, and then every neighbor moves by the new worths.
spec fn colony_follows_water(before: Climb, after: Climb, step: Step) -> Bool {
  sea = before.sea.later(F64(step) / 1000.0)
  identical(after.colony.ledges, before.colony.ledges)
    and is_round(before.colony, after.colony, after.mats.map(mats.worth), step)
    and every i, ledge in before.colony.ledges {
      after.mats[i] == mats.soaked(before.mats[i], mats.degrees_at(ledge, sea), step)
    }
}

// Every neighbor's hair is soaked where it ends the step, in the same sea as the player's.
spec fn neighbors_graze(before: Climb, after: Climb, step: Step) -> Bool {
  after.neighbors.size == before.neighbors.size and every who, crab in after.neighbors {
    has_grazed(before.neighbors[who], crab, after.sea, step)
  }
}

// Moves everything but the player.
fn Climb.advance_scenery(edit self, step: Step) {
  claim is_a_step_later(old @sea, @sea, step)
  claim colony_follows_water(old self, self, step)

  @sea.advance(F64(step) / 1000.0)
  for i, ledge in @colony.ledges {
    @mats[i] = mats.soaked(@mats[i], mats.degrees_at(ledge, @sea), step)
  }

  @colony.move_all(@mats.map(mats.worth), step)
  for who, place in @colony.neighbors {
    tend_neighbor(edit @neighbors[who], place, edit @sea, step)
  }
}

// A neighbor waves for as long as it has a ledge.
fn tend_neighbor(edit crab: Crab, place: Neighbor, edit sea: Sea, step: Step) {
  seconds = F64(step) / 1000.0
  tilt = pose.tilt_for(place.spot.point() - crab.pose.feet)
  reach = if place.ledge is none {
    Reach { aim: 0.7 * tilt, length: 0.0, spread: 0.12 }
  } else {
    Reach { aim: crab.aim_at_plume(sea), length: 0.4, is_waving: true }
  }

  crab.pose.walk_to(place.spot.point())
  crab.dance(edit sea, reach, tilt, seconds)
}

// This comes last in a step, once every crab has stirred the water.
fn Climb.feed_neighbors(edit self, step: Step) {
  claim neighbors_graze(old self, self, step)

  for edit crab in @neighbors { crab.graze(@sea, step) }
}

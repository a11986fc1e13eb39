import ./farm { farm_of }
import ./hair { Patch }
import ./sparing { spare }
import ./verdict { Verdict }
import ./water { Strain }

const up = Intent { heading: Vector(0.0, 1.0) }

pub fn advance_for(
  edit climb: Climb,
  intent: Intent,
  time: Duration,
  sparing: Sparing = Sparing(),
) {
  for _ in 0..time.ms() / 25 { _ = climb.advance(intent, sparing, 25) }
}

// Takes one step, and returns the portions that the crab then ate by itself.
pub fn eaten_in_step(
  edit climb: Climb,
  intent: Intent,
  sparing: Sparing,
  step: Step,
) -> List<Bite> {
  climb.advance(intent, sparing, step)?.bites else []
}

pub fn put_player(edit climb: Climb, feet: Vector) { climb.player.crab.pose.feet = feet }

pub fn tire_player(edit climb: Climb) { climb.player.crab.farm.tire() }

pub fn scorch_player(edit climb: Climb) {
  smoke = List.filled(farm.patch_count, water.Water { degrees: 80, mineral: :sulfur, richness: 12 })
  for _ in 0..100 { climb.player.crab.farm.soak(smoke, 25) }
}

// Brings one of the player's patches from no bud to within a millisecond of its next portion.
pub fn ripen_player(edit climb: Climb, patch: Int) {
  waters = List.filled_by(farm.patch_count, i => water.Water {
    degrees: if i == patch { 12 } else { 2 },
    mineral: :sulfur,
    richness: 100,
  })

  for _ in 0..2999 { climb.player.crab.farm.soak(waters, 1) }
}

fn direction(offset: F64, slack: F64) -> F64 {
  if offset.abs() < slack { 0.0 } else { offset.sign() }
}

// A careful player keeps to the plume's right edge. It stops to dance on any ledge there, until
// it has as much food as it wants for that height.
pub fn careful_intent(climb: Climb) -> Intent {
  player = climb.player
  feet = player.crab.pose.feet
  off_edge = climb.sea.plume_x(feet.y + 40.0) + 175.0 - feet.x
  wants_food = F64(player.crab.farm.portions()) < 25.0 + feet.y / 60.0 and feet.y < 2700.0
  is_by_a_ledge = climb.colony.ledges.any(
    ledge => ledge.spans(feet.x)
      and (ledge.spot.point().y - feet.y).abs() < 20.0
      and not climb.colony.neighbors.any(neighbor => neighbor.spot == ledge.spot)
  )
  dances = wants_food and is_by_a_ledge and off_edge.abs() < 40.0
  Intent {
    heading: Vector(direction(off_edge, 20.0), if dances { 0.0 } else { 1.0 }),
    is_waving: dances,
    is_gripping: dances and player.lean.abs() > 0.8,
  }
}

pub fn grow_food(edit climb: Climb, portions: Int) {
  while climb.player.crab.farm.portions() < portions {
    advance_for(edit climb, careful_intent(climb), 25ms)
  }
}

fn careful_climb(seed: Int) -> Climb {
  var climb = Climb(seed)
  while climb.outcome is none and climb.sea.seconds < 300.0 {
    if climb.player.crab.farm.energy < 5 { _ = climb.eat(Sparing()) }
    advance_for(edit climb, careful_intent(climb), 25ms)
    expect_sound_player(climb)
  }

  climb
}

test "a careful player gets to the summit with colorful arms, which then stay as they are" {
  set_time_limit(120s)
  var climb = careful_climb(each(1, 2, 3))
  grown = climb.player.crab.farm
  expect climb.outcome == :summit and Verdict.of(grown).colors >= 2

  advance_for(edit climb, Intent { is_waving: true }, 5s)
  expect climb.eat(Sparing()).size == 0 and climb.player.crab.farm == grown
}

test "a player who never feeds starves on the way" {
  var climb = Climb(1)
  advance_for(edit climb, Intent { heading: Vector(1.0, 1.0) }, 20s)
  expect climb.outcome == :starved and climb.meters() < 8.0
}

test "a player who stays in the smoke overheats" {
  var climb = Climb(1)
  put_player(edit climb, Vector(0.0, 150.0))
  advance_for(edit climb, Intent {}, 6s)
  expect climb.outcome == :overheated
}

test "a crab with no energy and only spared food can't climb until it eats" {
  var climb = Climb(1)
  grow_food(edit climb, 8)
  for _ in 0..first_energy { climb.player.crab.farm.tire() }
  height = climb.meters()
  advance_for(edit climb, up, 500ms, sparing: spare(all: Strain.all))
  expect climb.meters() == height and climb.outcome is none
  expect climb.eat(Sparing()).size == 8
  advance_for(edit climb, up, 500ms)
  expect climb.meters() > height
}

test "a crab with no energy can't wave or grip, but can still get out of the way" {
  var climb = Climb(1)
  grow_food(edit climb, 8)
  for _ in 0..first_energy { climb.player.crab.farm.tire() }
  start = climb.player.crab.pose.feet
  everything = Intent { heading: Vector(1.0, -1.0), is_waving: true, is_gripping: true }
  advance_for(edit climb, everything, 1s, sparing: spare(all: Strain.all))
  expect (climb.player.crab.pose.feet - start - Vector(135.0, -78.0)).length() < 0.001
  expect not climb.player.crab.pose.reach.is_waving and climb.outcome is none
}

// The crab is in cold water, with these patches, and its next step uses up its last energy.
pub fn about_to_run_out(height: F64, patches: [List<Strain>]) -> Climb {
  var climb = Climb(1)
  put_player(edit climb, chimney.on_rock(Vector(400.0, height)))
  climb.player.crab.farm = farm_of(1, patches)
  climb.player.crab.weariness = 0.9999
  climb
}

const ten_seafoam = List.filled(5, List.filled(2, Strain.seafoam))

test "a crab eats in the very step that uses up its energy, and climbs on without a break" {
  var climb = about_to_run_out(500.0, ten_seafoam)
  step: Step = each(1, 16, 25)
  expect eaten_in_step(edit climb, up, Sparing(), step).map(bite => bite.patch)
    == [0, 1, 2, 3, 4, 0, 1, 2]
  expect (climb.player.crab.farm.energy, climb.player.crab.farm.portions()) == (8, 2)
  expect climb.player.crab.pose.combing == 1.0
  expect climb.advance(up, Sparing(), step) is none
  expect climb.player.crab.pose.feet.y.is_near(500.0 + 2.0 * 0.078 * F64(step), 0.001)
}

test "a crab whose energy runs out just as it gets to the summit doesn't eat, and scores 40" {
  var climb = about_to_run_out(2999.0, ten_seafoam)
  expect climb.player.crab.waters(climb.sea).all(water => water.degrees < 8)
  expect climb.advance(up, Sparing(), 25) is none and climb.outcome == :summit
  advance_for(edit climb, up, 1s)
  farm = climb.player.crab.farm
  expect (farm.energy, farm.portions(), Verdict.of(farm).points()) == (0, 10, 40)
}

test "a crab whose energy runs out just as it overheats doesn't eat" {
  var climb = about_to_run_out(150.0, ten_seafoam)
  put_player(edit climb, Vector(0.0, 150.0))
  climb.player.heat = 0.9999
  expect climb.advance(Intent {}, Sparing(), 25) is none and climb.outcome == :overheated
  advance_for(edit climb, Intent {}, 1s)
  expect climb.player.crab.farm.energy == 0 and climb.player.crab.farm.portions() > 0
}

test "the crab's own meal leaves what's spared, and it eats again once less is spared" {
  (sparing, eaten) = each((spare(six: [:seafoam]), 4), (spare(all: [:seafoam]), 0))
  var climb = about_to_run_out(500.0, ten_seafoam)
  expect eaten_in_step(edit climb, up, sparing, 25).size == eaten
  advance_for(edit climb, up, 3s, sparing: sparing)
  expect (climb.player.crab.farm.energy, climb.player.crab.farm.portions()) == (0, 10 - eaten)
  expect climb.outcome is none
    and eaten_in_step(edit climb, up, Sparing(), 25).size == min(8, 10 - eaten)
}

// These figures were recorded, to catch any change in how hair grows. A portion is written as its
// color's key.
test "until its energy first runs out, a careful player grows just this hair, and eats none of it" {
  set_time_limit(120s)
  (seed, steps, hair, budding, charring) = each(
    (1, 1138, "12,1112,11112,1111,11213,11212,11212,2222,1,1,1,1,13,113,1113,1111", 9.5057, 0.4188),
    (2, 1222, "1123,11122,112123,1124,1123,11223,123,1,1,1,1,1,1,113,1113,12223", 7.3952, 1.7229),
    (3, 1302, "111,1111,11111,12111,111211,112121,11222,1,,,,,,11,111,1121", 7.1913, 0.4262),
  )
  var climb = Climb(seed)
  for _ in 1..steps {
    expect climb.advance(careful_intent(climb), Sparing(), 25) is none
  }

  patches = climb.player.crab.farm.patches
  expect patches.map(patch => patch.portions.map(it => "{Int(it) + 1}").join("")).join(",") == hair
  expect patches.sum(patch => patch.budding()).is_near(budding, 0.0001)
  expect patches.sum(patch => patch.charring()).is_near(charring, 0.0001)
  expect eaten_in_step(edit climb, careful_intent(climb), Sparing(), 25).size == 8
}

test "the neighbors keep to better ledges than most as the plume shifts, and grow food there" {
  var climb = Climb(each(1, 2)), held = List<F64>(), all = List<F64>()
  for _ in 0..30 {
    for _ in 0..40 { climb.warm_up(25) }
    for i, ledge in climb.colony.ledges {
      quality = mats.quality(mats.degrees_at(ledge, climb.sea))
      all.push(quality)
      if climb.colony.has_neighbor_on(i) { held.push(quality) }
    }
  }

  expect held.size > 30 * neighbor_count / 2
  expect held.sum() / F64(held.size) > 1.5 * all.sum() / F64(all.size)
  expect climb.neighbors.count(crab => crab.farm.portions() > 0) > neighbor_count / 2
}

// The claims take the ledges as they're laid out. If those were too far apart to sense, a neighbor
// would keep every claim by sitting still.
test "every neighbor holds several ledges in a minute, and its body is on the one that it holds" {
  set_time_limit(120s)
  var climb = Climb(1), visited = List.filled(neighbor_count, Set<Int>())
  for _ in 0..2400 {
    climb.warm_up(25)
    for who, place in climb.colony.neighbors {
      held = place.ledge else continue
      expect climb.neighbors[who].pose.feet == climb.colony.ledges[held].spot.point()
      visited[who].add(held)
    }
  }

  for ledges in visited { expect ledges.size > 1 }
}

fn portions_on(patches: [Patch]) -> Int { patches.sum(patch => patch.portions.size) }

// The claims say when a neighbor eats. This shows that in a real climb it comes to that.
test "the neighbors grow hair in the water that they're in, and go on eating what they can spare" {
  set_time_limit(120s)
  var climb = Climb(1), eaten = List.filled(neighbor_count, 0)
  for _ in 0..3000 {
    before = climb.neighbors
    climb.warm_up(25)
    for who, crab in climb.neighbors {
      var soaked = copy before[who].farm.patches
      for i in 0..soaked.size {
        soaked[i] = soaked[i].soaked(climb.sea.water_at(crab.pose.patch_spot(i)), 25)
      }

      if portions_on(soaked) <= 70 { expect crab.farm.patches == soaked }
      expect portions_on(crab.farm.patches) <= 70 or crab.farm.energy == 100
      eaten[who] += portions_on(soaked) - portions_on(crab.farm.patches)
    }
  }

  // Several have had more than one meal. The others have used up the energy that they began with.
  expect eaten.count(portions => portions > 8) >= 3
  for who, crab in climb.neighbors { expect eaten[who] > 0 or crab.farm.energy == 0 }
}

type Push = Int where -1 <= it <= 1
type Frames = Int where 1 <= it <= 200

// What a player holds down for a while, after pressing Eat or not.
data Move {
  eats: Bool,
  across: Push,
  upward: Push,
  target: (i8, i8)?,
  is_waving: Bool,
  is_gripping: Bool,
  frames: Frames,
  step: Step,
}

type Moves = List<Move> where it.size <= 8

fn Move.intent(self) -> Intent {
  Intent {
    heading: Vector(F64(@across), F64(@upward)),
    target: @target.map(((x, y)) => Vector(F64(x), F64(y))),
    is_waving: @is_waving,
    is_gripping: @is_gripping,
  }
}

// These are the facts about floats that the claims take for granted. A NaN fails each of them.
fn expect_sound_player(climb: Climb) {
  (player, feet) = (climb.player, climb.player.crab.pose.feet)
  expect chimney.on_rock(feet) == feet
  expect 0.0 <= player.heat <= 1.0 and player.lean.abs() <= 1.0
  expect 0.0 <= player.crab.weariness < 1.0
  for i, water in player.crab.waters(climb.sea) {
    expect (player.crab.pose.patch_spot(i) - feet).length() < 170.0
    expect 2 <= water.degrees <= 80 and water.richness >= 12
  }

  // The player keeps the neighbors off a ledge only while it's really there.
  if climb.colony.player_ledge is some(held) {
    ledge = climb.colony.ledges[held]
    apart = feet - ledge.spot.point()
    expect apart.x.abs() <= ledge.half_width + 15.0 and apart.y.abs() <= 34.0
    expect not player.is_falling()
  }
}

test "whatever the player does, it stays on the rock, and holds only a ledge that it's at" (
  seed: Int,
  first_ledge: u8,
  moves: Moves,
) {
  set_time_limit(120s)
  var climb = Climb(seed)
  put_player(edit climb, climb.colony.ledges[first_ledge % climb.colony.ledges.size].spot.point())
  for move in moves {
    if move.eats { _ = climb.eat(Sparing()) }
    for _ in 0..move.frames {
      _ = climb.advance(move.intent(), Sparing(), move.step)
      expect_sound_player(climb)
    }
  }
}

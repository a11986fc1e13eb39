// These compare the canvas with a climb that's played the same way on the bare rules.
import test_tabs { BrowserTab, TestColor, css, open_tab, wait }
import ./draw/camera { Camera }
import ./playing { hold, start_on_first_ledge }
import ./rules/chimney { Ledge }
import ./rules/climb { Climb, advance_for, eaten_in_step }
import ./rules/climber { Intent }
import ./rules/farm { Bite }
import ./rules/sparing { Sparing, spare }
import ./rules/vector { Vector }
import ./rules/water { Strain }

with test_tabs

// Dances on the first ledge for long enough that the camera has come to rest.
fn dance() -> (BrowserTab, Climb) {
  tab = start_on_first_ledge()
  hold(tab, ["shift", "space"], 7s)
  var climb = Climb(1)
  advance_for(edit climb, Intent {}, 500ms)
  advance_for(edit climb, Intent { heading: Vector(0.0, 1.0) }, 2500ms)
  advance_for(edit climb, Intent { heading: Vector(-1.0, 0.0) }, 250ms)
  advance_for(edit climb, Intent { is_waving: true, is_gripping: true }, 7s)
  (tab, climb)
}

fn color_at(tab: BrowserTab, climb: Climb, spot: Vector) -> TestColor {
  camera = Camera.following(climb.player.crab.pose.feet, Vector(1280.0, 800.0), 800.0)
  offset = (spot - camera.center) * camera.scale
  tab.color_at(css("canvas"), 640.0 + offset.x, 400.0 - offset.y)
}

// Whether a pixel has the color of Seafoam or of Brimstone, which are all that a first dance grows.
fn has_color_of(pixel: TestColor, strain: Strain) -> Bool {
  TestColor { r, g, b, .. } = pixel
  g > 200 and if strain == :seafoam { r < 110 and b > 160 } else { r > 230 and b < 90 }
}

test "the page opens on a glowing vent in blue water" {
  tab = open_tab("/")
  wait(100ms)
  (vent, water) = (tab.color_at(css("canvas"), 771.0, 611.0), tab.color_at(css("canvas"), 5.0, 5.0))
  expect vent.r > 240 and water.b > 2 * water.r
}

test "the plume is drawn green where it's mild, yellow where it's hot, and dark where it scalds" {
  set_time_limit(120s)
  (tab, climb) = dance()
  crabs = climb.neighbors + [climb.player.crab]
  var seen = Set<Text>()
  for y in [260.0, 290.0, 380.0, 410.0, 570.0] {
    for x in -200..=200 by 10 {
      spot = Vector(F64(x), y)
      if crabs.any(crab => (crab.pose.on_body(0.0, 50.0) - spot).length() < 120.0) { continue }
      TestColor { r, g, b, .. } = color_at(tab, climb, spot)
      (band, is_right) = match climb.sea.water_at(spot).degrees {
        10..=17 => ("mild", g > r + 20 and b > r)
        26..=33 => ("hot", r > b + 30 and g > b + 30)
        50..=100 => ("scalding", g < 110 and r >= g)
        else => continue
      }

      expect (band, is_right) == (band, true)
      seen.add(band)
    }
  }

  expect seen.size == 3
}

test "each patch is drawn in the colors that grew on it, and each neighbor where it is" {
  set_time_limit(120s)
  (tab, climb) = dance()
  crab = climb.player.crab
  expect crab.farm.portions_of(:seafoam) > 0 and crab.farm.portions_of(:brimstone) > 0
  for i, patch in crab.farm.patches {
    spiral = List.filled_by(
      150,
      turn => crab.pose.patch_spot(i) + Vector.toward(F64(turn) * 2.4) * (6.0 + F64(turn) / 9.0),
    )
    for strain in patch.portions {
      expect spiral.any(spot => has_color_of(color_at(tab, climb, spot), strain))
    }
  }

  nearby = climb.colony.neighbors.filter(neighbor => neighbor.spot.point().y < 600.0)
  expect nearby.size > 0
  for neighbor in nearby {
    shell = color_at(tab, climb, neighbor.spot.point() + Vector(0.0, 22.0))
    expect 125 < shell.r < 150 and 140 < shell.b < 175
  }
}

test "the crumbs have the color that was eaten, and not that of the spared tips above it" {
  set_time_limit(120s)
  (tab, danced) = dance()
  var climb = danced
  hold(tab, ["shift", "space"], 3s)
  advance_for(edit climb, Intent { is_waving: true, is_gripping: true }, 3s)
  for key in ["2", "2", "e"] { tab.press(key) }
  meal = climb.eat(spare(all: [:brimstone]))
  starts = meal.map(bite => climb.player.crab.pose.patch_spot(bite.patch))
  expect starts.size == 8

  // After 500 of their 700 milliseconds, they're 25/49 of the way to the mouth.
  wait(500ms)
  advance_for(edit climb, Intent {}, 500ms)
  for start in starts {
    crumb = start.mixed(climb.player.crab.pose.body(), 25.0 / 49.0)
    expect has_color_of(color_at(tab, climb, crumb), :seafoam)
  }
}

test "the crab's own meal has crumbs in the colors that it ate" {
  set_time_limit(6m)
  (tab, danced) = dance()
  var ahead = copy danced, climb = copy danced, meal = List<Bite>()
  dancing = Intent { is_waving: true, is_gripping: true }
  while meal.is_empty() { meal = eaten_in_step(edit ahead, dancing, Sparing(), 25) }
  expect meal.count(bite => bite.strain == :seafoam) == 6 and meal.size == 8

  // That's in the last frame of these. Half a second on, the crumbs are clear of the arms' sparks.
  hold(tab, ["shift", "space"], 26s)
  advance_for(edit climb, dancing, 26s)
  wait(500ms)
  advance_for(edit climb, Intent {}, 500ms)
  age = (climb.sea.seconds - ahead.sea.seconds) / 0.7
  for bite in meal {
    // Of a patch's crumbs, the outermost is on top.
    if meal.any(other => other.patch == bite.patch and other.place > bite.place) { continue }
    start = ahead.player.crab.pose.patch_spot(bite.patch)
    crumb = start.mixed(climb.player.crab.pose.body(), age * age)
    expect has_color_of(color_at(tab, climb, crumb), bite.strain)
  }
}

// A point on a ledge's top, `inset` from the end that's further from the plume.
fn outer_end(ledge: Ledge, inset: Int) -> Vector {
  top = ledge.spot.point()
  top + Vector((ledge.half_width - F64(inset)).copysign(top.x), 0.0)
}

// How pale a ledge is between its tufts, and how much paler still the tufts make it.
fn look_of(tab: BrowserTab, climb: Climb, ledge: Ledge) -> (Int, Int) {
  rows = [0.0, 2.0, 4.0, 6.0].map(
    rise => List.filled_by(24, i => color_at(tab, climb, outer_end(ledge, i) + Vector(0.0, rise)).r)
  )
  paleness = rows[0].min() else panic("a row has pixels")
  (paleness, rows.sum(row => row.sum(red => max(0, red - paleness))))
}

test "a better ledge has a paler mat, with thicker tufts" {
  set_time_limit(120s)
  (tab, climb) = dance()
  crabs = climb.neighbors + [climb.player.crab]
  var seen = List<(F64, (Int, Int))>()
  for i, ledge in climb.colony.ledges {
    spot = outer_end(ledge, 12)
    is_hidden = spot.y > 560.0
      or climb.colony.player_ledge == i
      or climb.sea.water_at(spot).degrees >= 8
      or crabs.any(crab => (crab.pose.feet - spot).length() < 65.0)
    if not is_hidden { seen.push((climb.mats[i], look_of(tab, climb, ledge))) }
  }

  expect seen.any(((mat, _)) => mat > 0.8) and seen.any(((mat, _)) => mat == 0.0)
  for (mat, (paleness, tufts)) in seen {
    for (worse_mat, (worse_paleness, worse_tufts)) in seen {
      if mat > worse_mat + 0.1 { expect paleness > worse_paleness and tufts > worse_tufts }
    }
  }
}

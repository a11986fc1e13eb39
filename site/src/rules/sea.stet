// The plume, the current that bends it, and the eddies that crabs stir up. The hair and the picture
// both get their water from `Layer.sample`.
import ./noise { ramp }
import ./vector { Vector }
import ./water { Mineral, Water }

pub const cold_degrees = 2.0
const core_degrees = 80.0

// The plume carries another mineral in each third of the climb.
pub const zone_height = 1000.0

// How far its warmth spreads from its middle, and how far a billow can carry that.
const warm_radius = 380.0
const billow_depth = 95.0
pub const plume_radius = warm_radius + billow_depth
pub const rising_speed = 42.0

pub const eddy_radius = 105.0
const eddy_seconds = 1.5

// Bacteria use up the minerals in still water, so a crab has to stir it.
const still_richness = 12.0

// `spin` is 1 or -1, for the way that it turns.
pub data Eddy { center: Vector, spin: F64, age: F64 = 0.0 }

// An eddy swells to 1, and then fades.
pub fn Eddy.strength(self) -> F64 { ramp(0.0, 0.25, @age) * ramp(eddy_seconds, 0.4, @age) }

// `tide` sets the current apart from that of another climb.
pub data Sea { tide: F64, seconds: F64 = 0.0, eddies: List<Eddy> = [] }

pub fn Sea.advance(edit self, seconds: F64) {
  @seconds += seconds
  for edit eddy in @eddies { eddy.age += seconds }
  @eddies.retain(eddy => eddy.age < eddy_seconds)
}

// This sea after `seconds`. It's for claims, which can't call a function that edits.
pub fn Sea.later(self, seconds: F64) -> Sea {
  var sea = self
  sea.advance(seconds)
  sea
}

// How far the current had carried the water to the right, `ago` seconds back, from -1 to 1.
pub fn Sea.drift(self, ago: F64 = 0.0) -> F64 {
  time = @seconds - ago + @tide
  0.72 * (time * 0.19).sin() + 0.28 * (time * 0.47).sin()
}

// The plume leans with the current, and also carries up the bends that it was given lower down.
pub fn Sea.plume_x(self, y: F64) -> F64 {
  freedom = ramp(0.0, 650.0, y) * (1.0 + y / 7000.0)
  freedom * (55.0 * @drift() + 85.0 * @drift(ago: y / rising_speed))
}

// The water at one height. `power` is 1 until the plume thins out, near the summit.
pub type Layer { y: F64, pub readonly middle: F64, power: F64, risen: F64, eddies: List<Eddy> }

pub fn Sea.layer(self, y: F64) -> Layer {
  Layer {
    y,
    middle: @plume_x(y),
    power: ramp(0.0, 50.0, y) * ramp(3.0 * zone_height + 60.0, 3.0 * zone_height - 380.0, y),
    risen: @seconds * rising_speed,
    eddies: @eddies.filter(eddy => (eddy.center.y - y).abs() < eddy_radius),
  }
}

// `billow` is how far the smoke bulges here, and `stir` how well it's stirred, each from 0 to 1.
pub data Sample { degrees: F64, mineral: Mineral, billow: F64, stir: F64 }

pub fn Layer.sample(self, x: F64) -> Sample {
  // An eddy brings round the water from further back along its turn.
  var from_x = x, from_y = @y, stir = 0.0
  for eddy in @eddies {
    (across, up) = (x - eddy.center.x, @y - eddy.center.y)
    nearness = 1.0 - (across * across + up * up) / (eddy_radius * eddy_radius)
    if nearness <= 0.0 { continue }
    pull = nearness * eddy.strength()
    stir += 0.8 * pull
    from_x += 0.7 * up * pull * nearness * eddy.spin
    from_y -= 0.7 * across * pull * nearness * eddy.spin
  }

  offset = from_x - @middle
  billow = noise.lumps(offset / 105.0, (from_y - @risen) / 105.0)

  // The plume is narrow where it leaves the vent.
  spread = 0.22 + 0.78 * ramp(-60.0, 420.0, @y)
  distance = offset.abs() / spread - (billow - 0.35) * billow_depth
  closeness = (1.0 - distance / warm_radius).clamp(0.0, 1.0)
  warmth = closeness * closeness
  Sample {
    degrees: cold_degrees + (core_degrees - cold_degrees) * @power * warmth * warmth,
    mineral: mineral_at(from_y + (billow - 0.35) * 160.0),
    billow,
    stir: min(stir, 1.0),
  }
}

pub fn mineral_at(y: F64) -> Mineral {
  if y < zone_height { :sulfur } else if y < 2.0 * zone_height { :iron } else { :methane }
}

pub fn Sea.water_at(self, spot: Vector) -> Water {
  sample = @layer(spot.y).sample(spot.x)
  Water {
    degrees: sample.degrees.to_int_clamped(0, 100),
    mineral: sample.mineral,
    richness: noise.mix(still_richness, 100.0, sample.stir).to_int_clamped(0, 100),
  }
}

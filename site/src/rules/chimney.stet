// The chimney's shape, and the ledges on its face.
import random
import ./noise { ramp }
import ./sea { zone_height }
import ./vector { Vector }

pub const summit = 3.0 * zone_height
pub const units_per_meter = 200.0

pub fn half_width(y: F64) -> F64 {
  foot = 70.0 * ramp(380.0, -60.0, y)
  crown = 215.0 * ramp(summit - 420.0, summit + 60.0, y)
  395.0 - 0.025 * y + foot - crown
}

// The nearest point to `point` that has rock to hold on to.
pub fn on_rock(point: Vector) -> Vector {
  y = point.y.clamp(0.0, summit)
  limit = half_width(y) - 25.0
  Vector(point.x.clamp(-limit, limit), y)
}

// A place in whole thousandths of a unit, so that the rules about distances can be exact.
pub data Spot { x: Int, y: Int }

pub fn Spot.of(point: Vector) -> Spot {
  Spot { x: point.x.round().to_int_clamped() * 1000, y: point.y.round().to_int_clamped() * 1000 }
}

pub fn Spot.point(self) -> Vector { Vector(F64(@x), F64(@y)) / 1000.0 }

// A crab reckons a distance as the way across plus the way up or down.
pub fn Spot.distance(self, other: Spot) -> Int { (@x - other.x).abs() + (@y - other.y).abs() }

// `spot` is the middle of its top, where a crab stands.
pub data Ledge { spot: Spot, half_width: F64 }

// A crab can stand a little past the end, since its legs still reach.
pub fn Ledge.spans(self, x: F64) -> Bool { (x - @spot.point().x).abs() <= @half_width + 15.0 }

// Lays out rows of three and of two ledges by turns, from the bottom up.
pub fn grow_ledges(edit rng: random.Rng) -> List<Ledge> {
  var ledges = List<Ledge>()
  for row in 0..19 {
    places: List<F64> = if row % 2 == 0 { [-0.48, 0.48] } else { [-0.72, 0.0, 0.72] }
    for place in places {
      y = 190.0 + 142.0 * F64(row) + 56.0 * (rng.float() - 0.5)
      room = half_width(y)
      x = room * (place + 0.12 * (rng.float() - 0.5))
      ledges.push(Ledge {
        spot: Spot.of(Vector(x, y)),
        half_width: room * (0.17 + 0.08 * rng.float()),
      })
    }
  }

  ledges
}

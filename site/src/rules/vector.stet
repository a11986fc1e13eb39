// A place or a direction. x runs right from the chimney's middle, and y runs up from the seabed.
pub data Vector { x: F64 = 0.0, y: F64 = 0.0 }
pub Vector is vector

pub fn Vector.new(x: F64, y: F64) -> Vector { Vector { x, y } }

// An angle is a bearing: it's in radians, clockwise from straight up.
pub fn Vector.toward(bearing: F64) -> Vector { Vector(bearing.sin(), bearing.cos()) }
pub fn Vector.bearing(self) -> F64 { @x.atan2(@y) }

pub fn Vector.length(self) -> F64 { (@x * @x + @y * @y).sqrt() }

pub fn Vector.turned(self, angle: F64) -> Vector {
  (sine, cosine) = (angle.sin(), angle.cos())
  Vector(@x * cosine + @y * sine, @y * cosine - @x * sine)
}

// The point that's `share` of the way to `other`.
pub fn Vector.mixed(self, other: Vector, share: F64) -> Vector { self + (other - self) * share }

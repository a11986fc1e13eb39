// Smooth randomness, which is the same each time for the same place.
import random

const side = 32
const lattice: List<F64> = make_lattice()

fn make_lattice() -> List<F64> {
  var rng = random.new(2005)
  List.filled_by(side * side, _ => rng.float().round_to(3))
}

// A number from 0 to 1, for scattering things. Each `feature` of an `item` gets its own.
pub fn scatter(item: Int, feature: Int) -> F64 {
  lattice[(item * 7 + feature * 131).floor_mod(side * side)]
}

// Rolling hills from -1 to 1, which are about 1 across.
pub fn hills(x: F64, y: F64) -> F64 {
  (left, bottom) = (x.floor(), y.floor())
  (across, up) = (smooth(x - left), smooth(y - bottom))
  (column, row) = (wrap(left), wrap(bottom))
  (next_column, next_row) = ((column + 1) % side, (row + 1) % side)
  below = mix(lattice[row * side + column], lattice[row * side + next_column], across)
  above = mix(lattice[next_row * side + column], lattice[next_row * side + next_column], across)
  mix(below, above, up) * 2.0 - 1.0
}

// Round lumps with creases between them, like a cauliflower's, from 0 to 1. Each size of lump lies
// at its own slant, which hides the lattice.
pub fn lumps(x: F64, y: F64) -> F64 {
  0.58 * hills(0.8 * x + 0.6 * y, 0.8 * y - 0.6 * x).abs()
    + 0.29 * hills(1.9 * x - 0.9 * y, 1.9 * y + 0.9 * x).abs()
    + 0.13 * hills(4.3 * x + 1.1 * y, 4.3 * y - 1.1 * x).abs()
}

pub fn mix(from: F64, to: F64, share: F64) -> F64 { from + (to - from) * share }

// Goes smoothly from 0 at `from` to 1 at `to`.
pub fn ramp(from: F64, to: F64, value: F64) -> F64 {
  smooth(((value - from) / (to - from)).clamp(0.0, 1.0))
}

fn smooth(share: F64) -> F64 { share * share * (3.0 - 2.0 * share) }

fn wrap(whole: F64) -> Int {
  whole.to_int_clamped(-1_000_000_000, 1_000_000_000) & (side - 1)
}

type Height = Int where 400 <= it <= 2600

test "the plume scalds in the middle, is cold far off, and feeds both strains on each side" (
  tide: u16,
  seconds: u16,
  height: Height,
) {
  sea = Sea { tide: F64(tide), seconds: F64(seconds) }
  y = F64(height)
  for side in [-1.0, 1.0] {
    outward = List.filled_by(
      100,
      i => sea.water_at(Vector(sea.plume_x(y) + side * plume_radius * F64(i) / 99.0, y)),
    )
    strains = outward.filter_map(water => water.strain())
    expect outward[0].is_scalding() and outward[99].degrees == 2
    expect strains.any(strain => strain.loves_heat) and strains.any(strain => not strain.loves_heat)
  }
}

test "the current brings the plume over one spot, and takes it away again" {
  waters =
    List.filled_by(60, i => Sea { tide: 0.0, seconds: F64(i) }.water_at(Vector(110.0, 1500.0)))
  expect waters.any(water => water.is_scalding()) and waters.any(water => water.degrees < 8)
}

test "the mineral changes with height" {
  sea = Sea { tide: 0.0 }
  minerals = [500.0, 1500.0, 2500.0].map(y => sea.water_at(Vector(0.0, y)).mineral)
  expect minerals == [:sulfur, :iron, :methane]
}

test "an eddy enriches and swirls only the water near it, and only for a while" {
  center = Vector(100.0, 700.0)
  (near, far) = (center + Vector(0.0, 40.0), center + Vector(0.0, 110.0))
  var still = Sea { tide: 0.0 }, stirred = Sea { tide: 0.0, eddies: [Eddy { center, spin: 1.0 }] }
  still.advance(0.3)
  stirred.advance(0.3)
  expect stirred.water_at(near).richness > 4 * still.water_at(near).richness
  expect stirred.water_at(near).degrees != still.water_at(near).degrees
  expect stirred.water_at(far) == still.water_at(far)

  still.advance(1.3)
  stirred.advance(1.3)
  expect stirred == still
}

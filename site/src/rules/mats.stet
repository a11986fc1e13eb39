// How good a ledge is. Its mat of bacteria follows the water that a crab would stand in.
import ./chimney { Ledge }
import ./noise { mix, ramp }
import ./pose { Pose }
import ./sea { Sea }
import ./vector { Vector }
import ./water { Degrees, Step }

pub type Mat = F64 where 0.0 <= it <= 1.0

// A good ledge has food within reach, but isn't too hot to stand on.
pub fn quality(degrees: Degrees) -> Mat {
  claim (result == 1.0) == (6 <= degrees <= 12)
  claim (result == 0.0) == (degrees <= 2 or degrees >= 30)

  ramp(2.0, 6.0, F64(degrees)) * ramp(30.0, 12.0, F64(degrees))
}

// The further the water is from the best, on either side, the worse the ledge.
pub proof fn quality_falls_away(degrees: Degrees) {
  claim if 2 <= degrees < 6 { quality(degrees) < quality(degrees + 1) }
  claim if 12 <= degrees < 30 { quality(degrees + 1) < quality(degrees) }
}

// The temperature at the body of a crab that stands on this ledge.
pub fn degrees_at(ledge: Ledge, sea: Sea) -> Degrees {
  claim result == sea.water_at(Pose { feet: ledge.spot.point() }.body()).degrees

  sea.water_at(ledge.spot.point() + Vector(0.0, pose.body_height)).degrees
}

// This mat after `step` in water of that temperature.
pub fn soaked(mat: Mat, degrees: Degrees, step: Step) -> Mat {
  // Each millisecond closes a 2,000th of its gap to the water's quality, give or take rounding.
  spec gap_left = (quality(degrees) - mat) * (1.0 - F64(step) / 2000.0)
  claim (quality(degrees) - result - gap_left).abs() <= 1e-12
  claim never panics

  nearer = mix(mat, quality(degrees), F64(step) / 1000.0 / 2.0)

  // The prover can't rule out that rounding takes a mat just past 0 or 1.
  prove -1e-13 <= nearer <= 1.0 + 1e-13
  prove (quality(degrees) - nearer - gap_left).abs() <= 1e-13
  nearer.clamp(0.0, 1.0)
}

// A crab can't sense a slight difference, which keeps it from dithering between two ledges.
pub fn worth(mat: Mat) -> Int {
  claim 0 <= result <= 2
  claim if result == 0 { mat < 0.334 }
  claim if result == 1 { 0.333 < mat < 0.667 }
  claim if result == 2 { 0.666 < mat }

  (mat * 3.0).to_int_clamped(0, 2)
}

// How much of each color is kept from meals.
import ./water { Strain }

pub table Spare | label: Str {
  nothing       | "none"
  six           | "six"
  everything    | "all"
}

table following(spare: Spare) -> Spare {
  :nothing    => :six
  :six        => :everything
  :everything => :nothing
}

pub type Sparing { settings: [Spare; 6] }

pub fn Sparing.new() -> Sparing {
  claim every strain: Strain { result.of(strain) == :nothing }

  Sparing { settings: [Spare.nothing; 6] }
}

pub fn Sparing.of(self, strain: Strain) -> Spare { @settings[Int(strain)] }

// One press of a color.
pub fn Sparing.cycle(edit self, strain: Strain) {
  claim match (old self).of(strain) {
    :nothing => @of(strain) == :six
    :six => @of(strain) == :everything
    :everything => @of(strain) == :nothing
  }

  claim every other: Strain { other == strain or @of(other) == (old self).of(other) }

  @settings[Int(strain)] = following(@of(strain))
}

// The water at one spot, and the bacteria that can live in it.

// These are in degrees Celsius. Nothing grows below `mild`, and hair burns from `scalding` up.
pub const mild = 8
pub const hot = 22
pub const scalding = 40

pub type Degrees = Int where 0 <= it <= 100
pub type Percent = Int where 0 <= it <= 100

// How far the world moves on at once, in milliseconds.
pub const longest_step = 25
pub type Step = Int where 1 <= it <= longest_step

pub table Mineral | label: Str {
  sulfur          | "Sulfur"
  iron            | "Iron"
  methane         | "Methane"
}

// Each mineral feeds two strains of bacteria. The one that loves heat is riskier to grow.
pub table Strain | label: Str  | mineral: Mineral | loves_heat: Bool {
  seafoam        | "Seafoam"   | :sulfur          | false
  brimstone      | "Brimstone" | :sulfur          | true
  blush          | "Blush"     | :iron            | false
  rust           | "Rust"      | :iron            | true
  lagoon         | "Lagoon"    | :methane         | false
  orchid         | "Orchid"    | :methane         | true
}

// `richness` is how much of the mineral reaches a hair.
pub data Water { degrees: Degrees, mineral: Mineral, richness: Percent }

// The claims in this file spell out their figures, so that a slip in a constant breaks them.
pub fn Water.is_scalding(self) -> Bool {
  claim result == (@degrees >= 40)

  @degrees >= scalding
}

// The strain that grows in this water, if any can.
pub fn Water.strain(self) -> Strain? {
  claim (result is not none) == (8 <= @degrees <= 39 and @richness > 0)
  claim if result is some(strain) {
    strain.mineral == @mineral and strain.loves_heat == (@degrees >= 22)
  }

  if @degrees < mild or @is_scalding() or @richness == 0 { return none }
  strain_of(@mineral, @degrees >= hot)
}

pub table strain_of(mineral: Mineral, is_hot: Bool) -> Strain {
  :sulfur  | false => :seafoam
  :sulfur  | true  => :brimstone
  :iron    | false => :blush
  :iron    | true  => :rust
  :methane | false => :lagoon
  :methane | true  => :orchid
}
